// Why the search counts just the crosses that `helps` says it should.
part of advice

proof fn needs_are_right(plan: Plan, variety: Variety) {
  claim every day: DayNumber {
    every cross in plan.crosses {
      helps(plan, variety, day, cross) == is_counted(plan, variety, day, cross)
    }
  } by {
    need_is_right(plan, variety, day, cross)
  }
}

spec fn is_counted(plan: Plan, variety: Variety, day: DayNumber, cross: Cross) -> Bool {
  cross.has_parent(variety.id)
    and coverage.needs_help(plan, cross)
    and need(plan, cross, variety.id).is_helped_by(flowering.period(variety.details, day))
}

// The search looks at a cross from whichever parent it's sowing, which comes to the same thing.
proof fn need_is_right(plan: Plan, variety: Variety, day: DayNumber, cross: Cross) {
  claim helps(plan, variety, day, cross) == is_counted(plan, variety, day, cross)

  own = coverage.periods_left(plan, variety.id)
  partners = coverage.periods_left(plan, cross.partner_of(variety.id))
  extra = flowering.period(variety.details, day)
  margin = plan.season.margin
  if cross.female_id == variety.id {
    prove every late in -margin..=margin {
      is_covered(plan, cross, late) == share_a_day(own, late, partners, 0)
    }

    prove every late in -margin..=margin {
      would_meet(plan, variety, day, cross, late)
        == (share_a_day(own, late, partners, 0) or share_a_day([extra], late, partners, 0))
    }
  } else if cross.male_id == variety.id {
    prove every late in -margin..=margin {
      is_covered(plan, cross, late) == share_a_day(partners, late, own, 0)
    }

    prove every late in -margin..=margin {
      would_meet(plan, variety, day, cross, late)
        == (share_a_day(partners, late, own, 0) or share_a_day(partners, late, [extra], 0))
    }

    swap_parents(partners, own, margin)
    swap_parents(partners, [extra], margin)
  } else {
    prove every late in -margin..=margin {
      would_meet(plan, variety, day, cross, late) == is_covered(plan, cross, late)
    }
  }
}

// One parent being late is the same as the other being early.
proof fn swap_parents(females: [Period], males: [Period], margin: Margin) {
  claim every late in -margin..=margin {
    share_a_day(females, late, males, 0) == share_a_day(males, -late, females, 0)
  }
}
