// The seasons, which a manager sets up.
import calls { Edit }
import server/backend { Staff, Tx, User }
import ../share/calendar
import ../share/details { SeasonDetails }
import ./access
import ./history
import ./state { Season, State }

pub data ListedSeason { key id: Text, details: SeasonDetails }

// Gives the latest season first.
export query list(user: User, db: State) -> List<ListedSeason> {
  listed =
    access.seasons(db, user).map(((id, season)) => ListedSeason { id, details: season.details })
  listed.sorted_by(season => season.details.first_sowing.day_number()).reversed()
}

export mutation add(_: Staff, edit db: State, edit tx: Tx, details: SeasonDetails) -> Text {
  id = tx.new_id()
  db.seasons.insert(id, Season { details })
  history.record(edit db, edit tx, id, "set up {details.name}")
  id
}

export mutation update(
  _: Staff,
  edit db: State,
  edit tx: Tx,
  id: Text,
  change: Edit<SeasonDetails>,
) -> SeasonDetails {
  // Whatever is changed, as when a weekday is dropped, every sowing stays as it is and still fits.
  claim identical(db, State { ..old db, seasons: db.seasons, history: db.history })
  claim db.seasons.differs_only_at((old db).seasons, id)
  claim if succeeds and db.seasons.row(id) != (old db).seasons.row(id) {
    db.seasons.row(id)?.details == result
      and db.history.count_under(id) > (old db).history.count_under(id)
      and db.sowings.all_with_key(it => it.season, id).values().all(it => it.fits(result))
  }

  saved = access.season(db, id).details
  details = change.over(saved)
  if details == saved { return details }
  check_sowings_fit(db, id, details)
  prove every it in db.sowings.all_with_key(sowing => sowing.season, id).values() {
    it.fits(details)
  }

  db.seasons.put(id, Season { details })
  text: Text = "changed the season to {details.name} ({details.summary()})"
  history.record(edit db, edit tx, id, text)
  details
}

fn check_sowings_fit(db: State, id: Str, details: SeasonDetails) {
  claim succeeds == every sowing_id: Text {
    if db.sowings.row(sowing_id) is some(sowing) and sowing.season_id == id { sowing.fits(details) }
  }

  for (_, sowing) in access.sowings(db, id) {
    if not sowing.fits(details) {
      (row, date) = (sowing.placement.row, calendar.short(sowing.placement.date))
      fail calls.invalid("That leaves out the sowing in row {row} on {date}.")
    }
  }
}
