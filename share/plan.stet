// A season's plan, as the server sends it to one person. Each field that begins with `may_` is the
// server's answer for that person.
import time { Date }
import ./details { SeasonDetails, VarietyDetails }

pub data Plan {
  id: Text,
  season: SeasonDetails,
  today: Date,
  may_manage: Bool,
  varieties: List<Variety>,  // By name.
}

pub data Variety { key id: Text, details: VarietyDetails, entered_by: Text, may_change: Bool }
