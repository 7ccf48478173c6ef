// A manager who wants to move a claimed sowing asks its claimants to release it. Asking moves
// nothing, and each claimant is free to say no by keeping their claim.
import calls { Seen }
import server/backend { Staff, Tx }
import ../share/calendar
import ../share/details { Placement, PlanDate }
import ../share/plan { SowingFacts }
import ./access
import ./history
import ./sowings
import ./state { MoveRequest, State }

export mutation ask(
  _: Staff,
  edit db: State,
  edit tx: Tx,
  seen: Seen<SowingFacts>,
  date: PlanDate,
) {
  (id, saved) = (seen.value.id, sowings.as_seen(db, seen))
  sowings.check_not_sown(saved)
  if date == saved.placement.date {
    fail calls.invalid("That's the date that it already has.", field: "date")
  }

  sowings.check_room(db, saved.season_id, Placement { row: saved.placement.row, date }, id)
  db.requests.put(id, MoveRequest { date, manager_id: tx.user_id })
  history.record_sowing(edit db, edit tx, "asked to move", saved, "to {calendar.short(date)}")
}

export mutation withdraw(_: Staff, edit db: State, edit tx: Tx, sowing_id: Text) {
  if not db.requests.has(sowing_id) { return }
  sowing = access.sowing(db, sowing_id)
  db.requests.remove(sowing_id)
  history.record_sowing(edit db, edit tx, "withdrew the request to move", sowing)
}
