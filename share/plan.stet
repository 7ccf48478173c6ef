// A season's plan, as the server sends it to one person. Each field that begins with `may_` is the
// server's answer for that person.
import time { Date }
import ./details { Placement, SeasonDetails, Stage, VarietyDetails }
import ./flowering { Period }

pub data Plan {
  id: Text,
  season: SeasonDetails,
  today: Date,
  may_manage: Bool,
  varieties: List<Variety>,  // By name.
  sowings: List<Sowing>,     // By date, and then by row.
}

pub data Variety { key id: Text, details: VarietyDetails, entered_by: Text, may_change: Bool }

pub data Sowing {
  key id: Text,
  variety_id: Text,
  variety_name: Text,
  placement: Placement,
  stage: Stage,
  flowering: Period,
}

// What a decision about a sowing depends on. The page sends back what it showed, and the server
// refuses if that's out of date.
pub data SowingFacts { id: Text, placement: Placement, stage: Stage }

pub fn Sowing.facts(self) -> SowingFacts {
  SowingFacts { id: @id, placement: @placement, stage: @stage }
}
