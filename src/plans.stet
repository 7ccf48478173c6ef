// Gathers a season's rows into the plan that its screens draw.
import unicode
import server/backend { Now, User }
import ../share/calendar
import ../share/plan { Plan, Variety }
import ./access
import ./account
import ./state { State }

export query get(user: User, db: State, now: Now, season_id: Text) -> Plan {
  Plan {
    id: season_id,
    season: access.season(db, season_id).details,
    today: calendar.today(now),
    may_manage: access.is_manager(user),
    varieties: varieties(db, user, season_id),
  }
}

fn varieties(db: State, user: User, season_id: Str) -> List<Variety> {
  listed = access.varieties(db, season_id).map(((id, saved)) => Variety {
    id,
    details: saved.details,
    entered_by: account.name_of(db, saved.author_id),
    may_change: access.may_change_variety(user, saved),
  })

  listed.sorted_by(variety => unicode.lower(variety.details.name))
}
