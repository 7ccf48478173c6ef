// Finds a first sowing for crosses that have neither parent left to flower. No one sowing can cover
// those, so advice.stet has nothing to suggest for them.
import time { DayNumber }
import ./details { VarietyDetails, Weekdays }
import ./plan { Cross, Plan, Variety }

// `partners` is how many crosses could then be completed with a sowing that starts to flower on the
// same day, or as near to it as the weekdays allow.
pub data Opening { variety: Variety, day: DayNumber, partners: Int }

// The earliest sowing on which the most of those crosses could be built.
pub fn best(plan: Plan, crosses: [Cross]) -> Opening? {
  claim if result is some(it) {
    plan.varieties.has(it.variety) and plan.weekdays_left().has(it.day)
  }

  days = plan.weekdays_left()
  (first, last) = (plan.next_sowing_day().day_number(), plan.season.last_sowing.day_number())
  left = plan.sowings.filter(it => not it.has_finished(plan.today))
  bare = crosses.filter(cross => {
    cross.made_on is none and not left.any(it => cross.has_parent(it.variety_id))
  })

  var openings = List<Opening>()
  for variety in plan.varieties {
    others = bare
      .filter(cross => cross.has_parent(variety.id))
      .filter_map(cross => plan.variety(cross.partner_of(variety.id)))
    for day in days {
      partners = others.count(other => {
        can_match(variety.details, day, other.details, plan.season.weekdays, first, last)
      })

      if partners > 0 { openings.push(Opening { variety, day, partners }) }
    }
  }

  copy try openings.max_by(it => (it.partners, -it.day))
}

// Of the weekdays on which the partner could go in to meet this sowing, whether the one that's the
// nearest match is from `first` to `last`.
fn can_match(
  own: VarietyDetails,
  sown: DayNumber,
  partner: VarietyDetails,
  weekdays: Weekdays,
  first: DayNumber,
  last: DayNumber,
) -> Bool {
  together = sown + own.days_to_flowering - partner.days_to_flowering
  for gap in 0..7 {
    (early, late) = (together - gap, together + gap)
    meets_early = gap < partner.flowering_days and weekdays.has(early)
    meets_late = gap < own.flowering_days and weekdays.has(late)
    if meets_early or meets_late {
      return (meets_early and first <= early <= last) or (meets_late and first <= late <= last)
    }
  }

  false
}
