// A manager who wants to move a claimed sowing asks its claimants to release it. Asking moves
// nothing, and each claimant is free to say no by keeping their claim.
import calls { Seen }
import server/backend { Staff, Tx }
import ../share/details { Placement, PlanDate }
import ../share/plan { SowingFacts }
import ./sowings
import ./state { MoveRequest, State }

export mutation ask(
  _: Staff,
  edit db: State,
  edit tx: Tx,
  seen: Seen<SowingFacts>,
  date: PlanDate,
) {
  (id, saved) = (seen.value.id, sowings.as_seen(db, seen))
  sowings.check_not_sown(saved)
  if date == saved.placement.date {
    fail calls.invalid("That's the date that it already has.", field: "date")
  }

  sowings.check_room(db, saved.season_id, Placement { row: saved.placement.row, date }, id)
  db.requests.put(id, MoveRequest { date, manager_id: tx.user_id })
}

export mutation withdraw(_: Staff, edit db: State, sowing_id: Text) {
  db.requests.remove(sowing_id)
}
