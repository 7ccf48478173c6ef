// What the saved rows mean, and what it means for a plan to show them. The server's claims are
// written in these words, which call none of the code that they check.
import server/backend { User }
import ../share/coverage { is_listed }
import ../share/details { Placement, Stage }
import ../share/flowering { Period }
import ../share/plan { Cross, Plan, Sowing, Variety }
import ./state { State }

// ## When a saved sowing flowers

// It's on the days that its own date and its own variety give.
pub spec fn flowers(db: State, variety_id: Str, placement: Placement, period: Period) -> Bool {
  variety = db.varieties.row(variety_id)?.details else return false
  first = placement.date.day_number() + variety.days_to_flowering
  period.first == first and period.last == first + variety.flowering_days - 1
}

// The season has a living sowing of that variety that flowers on just those days.
pub spec fn is_saved(db: State, season_id: Str, variety_id: Str, period: Period) -> Bool {
  any id: Text {
    db.sowings.row(id) is some(it)
      and it.season_id == season_id
      and it.variety_id == variety_id
      and it.stage != :lost
      and flowers(db, variety_id, it.placement, period)
  }
}

spec fn is_in_flower(db: State, season_id: Str, variety_id: Str, day: Int) -> Bool {
  any period: Period {
    is_saved(db, season_id, variety_id, period) and period.first <= day <= period.last
  }
}

// ## A plan that shows the saved rows

// It has each of the season's rows once and no others, and only a living sowing is among its
// `sowings`.
pub spec fn is_saved_plan(db: State, season_id: Str, plan: Plan) -> Bool {
  plan.id == season_id
    and db.seasons.row(season_id)?.details == plan.season
    and lists_varieties(db, season_id, plan.varieties)
    and lists_crosses(db, season_id, plan.crosses)
    and lists_sowings(db, season_id, [:planned, :sown], plan.sowings)
    and lists_sowings(db, season_id, [:lost], plan.lost)
}

pub spec fn lists_varieties(db: State, season_id: Str, list: [Variety]) -> Bool {
  (every shown in list {
    db.varieties.row(shown.id) is some(saved)
      and saved.season_id == season_id
      and shown.details == saved.details
  })
    and (every j in 0..list.size {
      every i in 0..j { list[i].id != list[j].id }
    })
    and every id: Text {
      if db.varieties.row(id)?.season_id == season_id {
        any shown in list { shown.id == id }
      }
    }
}

pub spec fn lists_crosses(db: State, season_id: Str, list: [Cross]) -> Bool {
  (every shown in list {
    db.crosses.row(shown.id) is some(saved)
      and saved.season_id == season_id
      and shows_cross(db, saved, shown)
  })
    and (every j in 0..list.size {
      every i in 0..j { list[i].id != list[j].id }
    })
    and every id: Text {
      if db.crosses.row(id)?.season_id == season_id {
        any shown in list { shown.id == id }
      }
    }
}

pub spec fn lists_sowings(db: State, season_id: Str, stages: [Stage], list: [Sowing]) -> Bool {
  (every shown in list {
    db.sowings.row(shown.id) is some(saved)
      and saved.season_id == season_id
      and stages.has(saved.stage)
      and shows_sowing(db, saved, shown)
  })
    and (every j in 0..list.size {
      every i in 0..j { list[i].id != list[j].id }
    })
    and every id: Text {
      if db.sowings.row(id) is some(saved)
          and saved.season_id == season_id
          and stages.has(saved.stage) {
        any shown in list { shown.id == id }
      }
    }
}

pub spec fn shows_sowing(db: State, saved: state.Sowing, shown: Sowing) -> Bool {
  shown.variety_id == saved.variety_id
    and shown.placement == saved.placement
    and shown.stage == saved.stage
    and flowers(db, saved.variety_id, saved.placement, shown.flowering)
}

pub spec fn has_own_notice(db: State, user: User, shown: Sowing) -> Bool {
  shown.was_to_flower == db.notices.row((shown.id, user.id))?.was
}

pub spec fn shows_if_claimed(db: State, shown: Sowing) -> Bool {
  shown.claimants.is_empty() == (db.claims.count_in(:under(shown.id)) == 0)
}

spec fn shows_cross(db: State, saved: state.Cross, shown: Cross) -> Bool {
  shown.female_id == saved.female_id
    and shown.male_id == saved.male_id
    and shown.made_on == saved.made_on
    and db.varieties.row(saved.female_id)?.details.name == shown.female
    and db.varieties.row(saved.male_id)?.details.name == shown.male
}

// ## What follows for such a plan

pub proof fn shows_what_is_saved(db: State, plan: Plan) {
  require is_saved_plan(db, plan.id, plan)

  claim every variety_id: Text {
    every period: Period {
      is_listed(plan.sowings, variety_id, period) == is_saved(db, plan.id, variety_id, period)
    }
  }
}

// From the saved rows to the verdict, a cross is covered exactly when it has a shared day left.
pub proof fn covered_by_saved_rows(db: State, season_id: Str, plan: Plan, cross: Cross) {
  require is_saved_plan(db, season_id, plan)

  claim (coverage.verdict(plan, cross) != :uncovered) == any day: Int {
    day >= plan.today.day_number()
      and is_in_flower(db, season_id, cross.female_id, day)
      and is_in_flower(db, season_id, cross.male_id, day)
  }
}
