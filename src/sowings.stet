// The sowings, which a manager plans in the season's rows and later marks as sown.
import calls { Edit, Seen }
import time { Date }
import server/backend { Staff, Tx }
import ../share/calendar
import ../share/details { Placement, PlanDate, Stage }
import ../share/plan { SowingFacts }
import ../share/words
import ./access
import ./account
import ./history
import ./state { Sowing, State }

// `is_sown` is for recording one that's already in the ground.
export mutation add(
  _: Staff,
  edit db: State,
  edit tx: Tx,
  variety_id: Text,
  placement: Placement,
  is_sown: Bool = false,
) -> Text {
  season_id = access.variety(db, variety_id).season_id
  if is_sown { check_has_come(placement.date, tx) } else { check_not_past(placement.date, tx) }
  id = tx.new_id()
  check_room(db, season_id, placement, id)
  stage: Stage = if is_sown { :sown } else { :planned }
  sowing = Sowing { season_id, variety_id, placement, stage }
  db.sowings.insert(id, sowing)
  (verb, word) = if is_sown { ("sowed", "on") } else { ("planned", "for") }
  history.record_sowing(edit db, edit tx, verb, sowing, "{word} {calendar.short(placement.date)}")
  id
}

export mutation move(
  _: Staff,
  edit db: State,
  edit tx: Tx,
  id: Text,
  change: Edit<Placement>,
) -> Placement {
  claim if succeeds { db.sowings.row(id)?.placement == result }

  // Once the last claimant has released it, it can go to any free row on a sowing day that's left.
  claim if (old db).sowings.row(id) is some(was) and change.over(was.placement) returns wanted {
    if was.stage == :planned
        and (old db).claims.count_in(:under(id)) == 0
        and has_its_variety(old db, id)
        and wanted.date >= calendar.today(old tx.now)
        and is_room(old db, was.season_id, wanted, id) {
      succeeds and result == wanted
    }
  }

  saved = access.sowing(db, id)
  check_can_move(db, id, saved)
  placement = change.over(saved.placement)
  if placement == saved.placement { return placement }
  if placement.date != saved.placement.date { check_not_past(placement.date, tx) }
  check_room(db, saved.season_id, placement, id)
  db.sowings.put(id, Sowing { ..saved, placement })
  if placement.date != saved.placement.date { db.requests.remove(id) }
  (was, now) = (calendar.short(saved.placement.date), calendar.short(placement.date))
  to: Text = if placement.row == saved.placement.row { now } else { "row {placement.row} on {now}" }
  history.record_sowing(edit db, edit tx, "moved", saved, "from {was} to {to}")
  placement
}

// `date` is when it really went in, which may not be the day that was planned. Another day is a
// move like any other, so it waits for the claimants.
export mutation mark_sown(
  _: Staff,
  edit db: State,
  edit tx: Tx,
  seen: Seen<SowingFacts>,
  date: PlanDate,
) {
  claim if succeeds {
    db.sowings.row(seen.value.id) is some(now)
      and now.stage == :sown
      and now.placement == Placement { ..seen.value.placement, date }
  }

  (id, saved) = (seen.value.id, as_seen(db, seen))
  check_not_sown(saved)
  check_has_come(date, tx)
  if date != saved.placement.date { check_can_move(db, id, saved) }
  placement = Placement { row: saved.placement.row, date }
  check_room(db, saved.season_id, placement, id)
  db.sowings.put(id, Sowing { ..saved, placement, stage: :sown })
  db.requests.remove(id)
  history.record_sowing(edit db, edit tx, "marked", saved, "as sown on {calendar.short(date)}")
}

// The sowing stays on record with its date, but covers no cross, and its row can be sown again. A
// claim doesn't stop this, since the plants are gone whatever anyone says.
export mutation mark_lost(_: Staff, edit db: State, edit tx: Tx, seen: Seen<SowingFacts>) {
  saved = as_seen(db, seen)
  if saved.stage != :sown {
    fail calls.invalid("Only a growing sowing can be marked as lost.")
  }

  check_has_come(saved.placement.date, tx)
  db.sowings.put(seen.value.id, Sowing { ..saved, stage: :lost })
  _ = db.notices.remove_range(:under(seen.value.id))
  history.record_sowing(edit db, edit tx, "marked", saved, "as lost")
}

export mutation remove(_: Staff, edit db: State, edit tx: Tx, seen: Seen<SowingFacts>) {
  (id, saved) = (seen.value.id, as_seen(db, seen))
  check_can_move(db, id, saved)
  db.sowings.remove(id)
  db.requests.remove(id)
  history.record_sowing(edit db, edit tx, "took out", saved)
}

// Returns the saved sowing, unless it has changed since the person was shown it.
pub fn as_seen(db: State, seen: Seen<SowingFacts>) -> Sowing {
  id = seen.value.id
  saved = access.sowing(db, id)
  seen.check_unchanged(SowingFacts { id, placement: saved.placement, stage: saved.stage })
  saved
}

spec fn is_room(db: State, season_id: Str, place: Placement, own_id: Str) -> Bool {
  season = db.seasons.row(season_id)?.details else return false
  place.row <= season.rows
    and season.first_sowing <= place.date <= season.last_sowing
    and every id: Text {
      if id != own_id and db.sowings.row(id) is some(other) and other.season_id == season_id {
        other.stage == :lost or other.placement.row != place.row
      }
    }
}

// The sowing exists, and so does its variety, as the rules see to.
pub spec fn has_its_variety(db: State, id: Str) -> Bool {
  db.sowings.row(id) is some(saved) and db.varieties.row(saved.variety_id) is not none
}

// Refuses unless the season has that row and that day, and no other sowing is in the row.
pub fn check_room(db: State, season_id: Str, placement: Placement, own_id: Str) {
  claim succeeds == is_room(db, season_id, placement, own_id)

  season = access.season(db, season_id).details
  Placement { row, date } = placement
  if row > season.rows {
    fail calls.invalid("This season's last row is {season.rows}.", field: "row")
  }

  if not season.has_sowing_day(date) {
    days = calendar.span(season.first_sowing, season.last_sowing)
    fail calls.invalid("This season's sowing days are {days}.", field: "date")
  }

  (id, other) = db.sowings.find(it => it.row, (season_id, row)) else return
  if id != own_id {
    name = access.variety(db, other.variety_id).details.name
    fail calls.invalid("Row {row} already has {name} in it.", field: "row")
  }
}

fn check_can_move(db: State, id: Str, sowing: Sowing) {
  // The rules would hold if every move were refused, so this also says when one is let through.
  claim succeeds == (sowing.stage == :planned and db.claims.count_under(id) == 0)

  check_not_sown(sowing)
  if db.is_claimed(id) {
    names = access.claimants(db, id).map(claimant => account.name_of(db, claimant))
    fail calls.invalid("{words.list(names)} must release this first.")
  }
}

pub fn check_not_sown(sowing: Sowing) {
  if sowing.stage != :planned {
    date = calendar.short(sowing.placement.date)
    fail calls.invalid("This was sown on {date}, so it can't be changed.")
  }
}

fn check_not_past(date: Date, tx: Tx) {
  if date < calendar.today(tx.now) {
    fail calls.invalid(
      "{calendar.short(date)} has passed. If it went in that day, mark it as sown.",
      field: "date",
    )
  }
}

fn check_has_come(date: Date, tx: Tx) {
  if date > calendar.today(tx.now) {
    fail calls.invalid("It can't have been sown on {calendar.short(date)} yet.", field: "date")
  }
}
