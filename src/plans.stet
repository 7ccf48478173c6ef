// Gathers a season's rows into the plan that its screens draw.
import unicode
import server/backend { Now, User }
import ../share/calendar
import ../share/coverage
import ../share/details { Placement, Stage }
import ../share/flowering { Period }
import ../share/plan { Claimant, Cross, MoveRequest, Plan, Sowing, Variety }
import ./access
import ./account
import ./state { State }

export query get(user: User, db: State, now: Now, season_id: Text) -> Plan {
  claim if succeeds {
    is_saved_plan(db, season_id, result) and result.today == calendar.today(now)
  }

  // A claimant is sent each of their notices, and nobody else's.
  claim if succeeds {
    every it in result.sowings { has_own_notice(db, user, it) }
  }

  claim if succeeds {
    every it in result.sowings { shows_if_claimed(db, it) }
  }

  all_sowings = sowings(db, user, season_id)
  Plan {
    id: season_id,
    season: access.season(db, season_id).details,
    today: calendar.today(now),
    may_manage: access.is_manager(user),
    varieties: varieties(db, user, season_id),
    crosses: crosses(db, user, season_id),
    sowings: all_sowings.filter(it => it.stage != :lost),
    lost: all_sowings.filter(it => it.stage == :lost),
  }
}

// The earliest season that still has something to sow or to flower, or else the latest.
export query current_season(user: User, db: State, now: Now) -> Text? {
  today = calendar.today(now)
  in_order =
    access.seasons(db, user).sorted_by(((_, season)) => season.details.first_sowing.day_number())
  for (id, season) in in_order {
    if today <= season.details.last_sowing { return id }
    living = sowings(db, user, id).filter(it => it.stage != :lost)
    if living.any(it => today.day_number() <= it.flowering.last) { return id }
  }

  copy (try in_order.last()).0
}

fn varieties(db: State, user: User, season_id: Str) -> List<Variety> {
  claim lists_varieties(db, season_id, result)

  listed = access.varieties(db, season_id).map(((id, saved)) => Variety {
    id,
    details: saved.details,
    entered_by: account.name_of(db, saved.author_id),
    may_change: access.may_change_variety(user, saved),
  })

  listed.sorted_by(variety => unicode.lower(variety.details.name))
}

fn crosses(db: State, user: User, season_id: Str) -> List<Cross> {
  claim if succeeds { lists_crosses(db, season_id, result) }

  listed = access.crosses(db, season_id).map(((id, saved)) => Cross {
    id,
    female_id: saved.female_id,
    female: access.variety(db, saved.female_id).details.name,
    male_id: saved.male_id,
    male: access.variety(db, saved.male_id).details.name,
    breeder: account.name_of(db, saved.breeder_id),
    is_mine: access.is_own_cross(user.id, saved),
    made_on: saved.made_on,
  })

  listed.sorted_by(cross => unicode.lower(cross.name()))
}

fn sowings(db: State, user: User, season_id: Str) -> List<Sowing> {
  claim if succeeds {
    lists_sowings(db, season_id, [:planned, :sown, :lost], result)
  }

  claim if succeeds {
    every it in result { has_own_notice(db, user, it) and shows_if_claimed(db, it) }
  }

  listed = access.sowings(db, season_id).map(((id, saved)) => sowing(db, user, id, saved))
  listed.sorted_by(it => (it.placement.date.day_number(), it.placement.row))
}

fn sowing(db: State, user: User, id: Str, saved: state.Sowing) -> Sowing {
  claim if succeeds { result.id == id and shows_sowing(db, saved, result) }
  claim if succeeds {
    has_own_notice(db, user, result) and shows_if_claimed(db, result)
  }

  variety = access.variety(db, saved.variety_id).details
  Sowing {
    id,
    variety_id: saved.variety_id,
    variety_name: variety.name,
    placement: saved.placement,
    stage: saved.stage,
    flowering: flowering.period(variety, saved.placement.date.day_number()),
    claimants: access.claimants(db, id).map(claimant => Claimant {
      name: account.name_of(db, claimant),
      is_me: claimant == user.id,
    }),
    request: access.request(db, id)
      .map(it => MoveRequest { date: it.date, manager: account.name_of(db, it.manager_id) }),
    variety_key: state.name_key(variety.name),
    was_to_flower: access.own_notice(db, user.id, id),
  }
}

// ## What it means for a plan to be the saved one

// It has each of the season's rows once and no others, and only a living sowing is among its
// `sowings`.
pub spec fn is_saved_plan(db: State, season_id: Str, plan: Plan) -> Bool {
  plan.id == season_id
    and db.seasons.row(season_id)?.details == plan.season
    and lists_varieties(db, season_id, plan.varieties)
    and lists_crosses(db, season_id, plan.crosses)
    and lists_sowings(db, season_id, [:planned, :sown], plan.sowings)
    and lists_sowings(db, season_id, [:lost], plan.lost)
}

spec fn lists_varieties(db: State, season_id: Str, list: [Variety]) -> Bool {
  (every shown in list {
    db.varieties.row(shown.id) is some(saved)
      and saved.season_id == season_id
      and shown.details == saved.details
  })
    and (every j in 0..list.size {
      every i in 0..j { list[i].id != list[j].id }
    })
    and every id: Text {
      if db.varieties.row(id)?.season_id == season_id {
        any shown in list { shown.id == id }
      }
    }
}

spec fn lists_crosses(db: State, season_id: Str, list: [Cross]) -> Bool {
  (every shown in list {
    db.crosses.row(shown.id) is some(saved)
      and saved.season_id == season_id
      and shows_cross(db, saved, shown)
  })
    and (every j in 0..list.size {
      every i in 0..j { list[i].id != list[j].id }
    })
    and every id: Text {
      if db.crosses.row(id)?.season_id == season_id {
        any shown in list { shown.id == id }
      }
    }
}

spec fn lists_sowings(db: State, season_id: Str, stages: [Stage], list: [Sowing]) -> Bool {
  (every shown in list {
    db.sowings.row(shown.id) is some(saved)
      and saved.season_id == season_id
      and stages.has(saved.stage)
      and shows_sowing(db, saved, shown)
  })
    and (every j in 0..list.size {
      every i in 0..j { list[i].id != list[j].id }
    })
    and every id: Text {
      if db.sowings.row(id) is some(saved)
          and saved.season_id == season_id
          and stages.has(saved.stage) {
        any shown in list { shown.id == id }
      }
    }
}

// It flowers on the days that its own date and its own variety give.
spec fn shows_sowing(db: State, saved: state.Sowing, shown: Sowing) -> Bool {
  variety = db.varieties.row(saved.variety_id)?.details else return false
  first = saved.placement.date.day_number() + variety.days_to_flowering
  shown.variety_id == saved.variety_id
    and shown.placement == saved.placement
    and shown.stage == saved.stage
    and shown.flowering.first == first
    and shown.flowering.last == first + variety.flowering_days - 1
}

pub spec fn flowers(db: State, variety_id: Str, placement: Placement, period: Period) -> Bool {
  variety = db.varieties.row(variety_id)?.details else return false
  first = placement.date.day_number() + variety.days_to_flowering
  period.first == first and period.last == first + variety.flowering_days - 1
}

spec fn has_own_notice(db: State, user: User, shown: Sowing) -> Bool {
  shown.was_to_flower == db.notices.row((shown.id, user.id))?.was
}

spec fn shows_if_claimed(db: State, shown: Sowing) -> Bool {
  shown.claimants.is_empty() == (db.claims.count_in(:under(shown.id)) == 0)
}

spec fn shows_cross(db: State, saved: state.Cross, shown: Cross) -> Bool {
  shown.female_id == saved.female_id
    and shown.male_id == saved.male_id
    and shown.made_on == saved.made_on
    and db.varieties.row(saved.female_id)?.details.name == shown.female
    and db.varieties.row(saved.male_id)?.details.name == shown.male
}

// From the saved rows to the verdict, a cross is covered exactly when it has a shared day left.
pub proof fn covered_by_saved_rows(db: State, season_id: Str, plan: Plan, cross: Cross) {
  require is_saved_plan(db, season_id, plan)

  claim (coverage.verdict(plan, cross) != :uncovered) == any day: Int {
    day >= plan.today.day_number()
      and is_in_flower(db, season_id, cross.female_id, day)
      and is_in_flower(db, season_id, cross.male_id, day)
  }
}

spec fn is_in_flower(db: State, season_id: Str, variety_id: Str, day: Int) -> Bool {
  variety = db.varieties.row(variety_id)?.details else return false
  first = variety.days_to_flowering
  any id: Text {
    db.sowings.row(id) is some(sowing)
      and sowing.season_id == season_id
      and sowing.variety_id == variety_id
      and sowing.stage != :lost
      and first <= day - sowing.placement.date.day_number() < first + variety.flowering_days
  }
}
