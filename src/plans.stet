// Gathers a season's rows into the plan that its screens draw.
import unicode
import server/backend { Now, User }
import ../share/calendar
import ../share/flowering
import ../share/plan { Claimant, Cross, MoveRequest, Plan, Sowing, Variety }
import ./access
import ./account
import ./plan_spec {
  has_own_notice, is_saved_plan, lists_crosses, lists_sowings, lists_varieties, shows_if_claimed,
  shows_sowing,
}
import ./state { State }

export query get(user: User, db: State, now: Now, season_id: Text) -> Plan {
  claim if succeeds {
    is_saved_plan(db, season_id, result) and result.today == calendar.today(now)
  }

  // A claimant is sent each of their notices, and nobody else's.
  claim if succeeds {
    every it in result.sowings { has_own_notice(db, user, it) }
  }

  claim if succeeds {
    every it in result.sowings { shows_if_claimed(db, it) }
  }

  all_sowings = sowings(db, user, season_id)
  Plan {
    id: season_id,
    season: access.season(db, season_id).details,
    today: calendar.today(now),
    may_manage: access.is_manager(user),
    varieties: varieties(db, user, season_id),
    crosses: crosses(db, user, season_id),
    sowings: all_sowings.filter(it => it.stage != :lost),
    lost: all_sowings.filter(it => it.stage == :lost),
  }
}

// The earliest season that still has something to sow or to flower, or else the latest.
export query current_season(user: User, db: State, now: Now) -> Text? {
  today = calendar.today(now)
  in_order =
    access.seasons(db, user).sorted_by(((_, season)) => season.details.first_sowing.day_number())
  for (id, season) in in_order {
    if today <= season.details.last_sowing { return id }
    living = sowings(db, user, id).filter(it => it.stage != :lost)
    if living.any(it => today.day_number() <= it.flowering.last) { return id }
  }

  copy (try in_order.last()).0
}

fn varieties(db: State, user: User, season_id: Str) -> List<Variety> {
  claim lists_varieties(db, season_id, result)

  listed = access.varieties(db, season_id).map(((id, saved)) => Variety {
    id,
    details: saved.details,
    entered_by: account.name_of(db, saved.author_id),
    may_change: access.may_change_variety(user, saved),
  })

  listed.sorted_by(variety => unicode.lower(variety.details.name))
}

fn crosses(db: State, user: User, season_id: Str) -> List<Cross> {
  claim if succeeds { lists_crosses(db, season_id, result) }

  listed = access.crosses(db, season_id).map(((id, saved)) => Cross {
    id,
    female_id: saved.female_id,
    female: access.variety(db, saved.female_id).details.name,
    male_id: saved.male_id,
    male: access.variety(db, saved.male_id).details.name,
    breeder: account.name_of(db, saved.breeder_id),
    is_mine: access.is_own_cross(user.id, saved),
    made_on: saved.made_on,
  })

  listed.sorted_by(cross => unicode.lower(cross.name()))
}

fn sowings(db: State, user: User, season_id: Str) -> List<Sowing> {
  claim if succeeds {
    lists_sowings(db, season_id, [:planned, :sown, :lost], result)
  }

  claim if succeeds {
    every it in result { has_own_notice(db, user, it) and shows_if_claimed(db, it) }
  }

  listed = access.sowings(db, season_id).map(((id, saved)) => sowing(db, user, id, saved))
  listed.sorted_by(it => (it.placement.date.day_number(), it.placement.row))
}

fn sowing(db: State, user: User, id: Str, saved: state.Sowing) -> Sowing {
  claim if succeeds { result.id == id and shows_sowing(db, saved, result) }
  claim if succeeds {
    has_own_notice(db, user, result) and shows_if_claimed(db, result)
  }

  variety = access.variety(db, saved.variety_id).details
  Sowing {
    id,
    variety_id: saved.variety_id,
    variety_name: variety.name,
    placement: saved.placement,
    stage: saved.stage,
    flowering: flowering.period(variety, saved.placement.date.day_number()),
    claimants: access.claimants(db, id).map(claimant => Claimant {
      name: account.name_of(db, claimant),
      is_me: claimant == user.id,
    }),
    request: access.request(db, id)
      .map(it => MoveRequest { date: it.date, manager: account.name_of(db, it.manager_id) }),
    variety_key: state.name_key(variety.name),
    was_to_flower: access.own_notice(db, user.id, id),
  }
}
