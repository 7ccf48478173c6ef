// A proposal for a whole plan, as its reader has it. planner.stet finds its sowings.
import time { Date }
import ./details { Placement, SeasonDetails, VarietyDetails }
import ./plan { LivingFacts, Plan, Sowing }

// `plan` is as it was when this was drawn. The sowings have no ids, and no rows until they're
// placed.
pub data Proposal { plan: Plan, most_rows: Int, sowings: List<Sowing> }

// Says why there's nothing to propose, if that's so.
pub fn obstacle(plan: Plan) -> Str? {
  if plan.weekdays_left().is_empty() { return "No sowing weekday is left to propose a plan for." }
  if plan.free_rows().is_empty() { return "No row is free to propose a plan for." }
  none
}

pub fn ticked(sowings: [Sowing], ticks: [Bool]) -> List<Sowing> {
  var kept = List<Sowing>()
  for i, sowing in sowings {
    if ticks[i] { kept.push(sowing) }
  }

  kept
}

// The ticked sowings take the lowest free rows, in their order.
pub fn placed(plan: Plan, sowings: [Sowing]) -> List<Sowing> {
  require sowings.size <= plan.free_rows().size

  claim result.size == sowings.size
  claim every i, it in sowings {
    result[i] == Sowing {
      ..it,
      placement: Placement { row: result[i].placement.row, date: it.placement.date },
    } and result[i].placement.row == plan.free_rows()[i]
  }

  free = plan.free_rows()
  var list: List<Sowing> = sowings
  for i, edit sowing in list { sowing.placement.row = free[i] }
  list
}

// All that a proposal depends on, which leaves out claims, requests, notices and people's names.
pub data Basis {
  season_id: Text,
  today: Date,
  season: SeasonDetails,
  varieties: List<(Text, VarietyDetails)>,
  crosses: List<CrossFacts>,
  sowings: List<LivingFacts>,
  lost_ids: List<Text>,
}

pub data CrossFacts { id: Text, female_id: Text, male_id: Text, made_on: Date? }

pub fn basis(plan: Plan) -> Basis {
  Basis {
    season_id: plan.id,
    today: plan.today,
    season: plan.season,
    varieties: plan.varieties.map(it => (copy it.id, copy it.details)),
    crosses: plan.crosses.map(it => CrossFacts {
      id: it.id,
      female_id: it.female_id,
      male_id: it.male_id,
      made_on: it.made_on,
    }),
    sowings: plan.sowings.map(it => it.living_facts()),
    lost_ids: plan.lost.map(it => copy it.id),
  }
}

pub data NewSowing { variety_id: Text, placement: Placement }

// What the page sends to accept those sowings.
pub fn to_add(sowings: [Sowing]) -> List<NewSowing> {
  sowings.map(it => NewSowing { variety_id: it.variety_id, placement: it.placement })
}

// The code of the refusal that a fresh proposal would put right.
pub const out_of_date = "proposal_out_of_date"
