// Why the search counts just the crosses that `helps` says it should.
part of advice

// The search looks at a cross from whichever parent it's sowing, which comes to the same thing.
proof fn either_parent_will_do(plan: Plan, variety: Variety, day: DayNumber, cross: Cross) {
  spec own = coverage.periods_left(plan, variety.id)
  spec partners = coverage.periods_left(plan, cross.partner_of(variety.id))
  spec extra = flowering.period(variety.details, day)
  spec margin = plan.season.margin
  claim helps(plan, variety, day, cross)
    == (cross.has_parent(variety.id)
      and coverage.needs_help(plan, cross)
      and Need { own, partners, margin }.is_helped_by(extra))

  if cross.female_id == variety.id {
    prove every late in -margin..=margin {
      is_covered(plan, cross, late) == share_a_day(own, late, partners, 0)
    }

    prove every late in -margin..=margin {
      would_meet(plan, variety, day, cross, late)
        == (share_a_day(own, late, partners, 0) or share_a_day([extra], late, partners, 0))
    }
  } else if cross.male_id == variety.id {
    prove every late in -margin..=margin {
      is_covered(plan, cross, late) == share_a_day(partners, late, own, 0)
    }

    prove every late in -margin..=margin {
      would_meet(plan, variety, day, cross, late)
        == (share_a_day(partners, late, own, 0) or share_a_day(partners, late, [extra], 0))
    }

    swap_parents(partners, own, margin)
    swap_parents(partners, [extra], margin)
  } else {
    prove every late in -margin..=margin {
      would_meet(plan, variety, day, cross, late) == is_covered(plan, cross, late)
    }
  }
}

// One parent being late is the same as the other being early.
proof fn swap_parents(females: [Period], males: [Period], margin: Margin) {
  claim every late in -margin..=margin {
    share_a_day(females, late, males, 0) == share_a_day(males, -late, females, 0)
  }
}
