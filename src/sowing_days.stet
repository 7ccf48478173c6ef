// A manager puts off a whole day's sowings at once, as when it's rained out.
import calls { Edit, Seen }
import server/backend { Staff, Tx, User }
import ../share/calendar
import ../share/details { Placement, PlanDate }
import ../share/plan { LivingFacts }
import ../share/put_off { listed, obstacle, out_of_date }
import ./plans
import ./sowings
import ./state { State }

// Returns how many were moved. If any of them is refused, none is saved.
export mutation put_off(
  staff: Staff,
  edit db: State,
  edit tx: Tx,
  season_id: Text,
  day: PlanDate,
  seen: Seen<List<LivingFacts>>,
  date: PlanDate,
) -> Int {
  plan = plans.get(User.of_staff(staff), db, tx.now, season_id)
  to_move = listed(plan, day)
  seen.check_unchanged(to_move, message: out_of_date(day))
  if to_move.is_empty() {
    fail calls.invalid("There's no sowing on {calendar.short(day)} that can be moved.")
  }

  if obstacle(plan, day, date) is some(reason) { fail calls.invalid(reason, field: "date") }
  for it in to_move {
    was = it.sowing.placement
    change = Edit.of(was, Placement { row: was.row, date })
    _ = sowings.move(staff, edit db, edit tx, it.sowing.id, change)
  }

  to_move.size
}
