// A manager asks for a whole plan, and accepts what she likes of it. Nothing is saved in between,
// so her page sends back what the proposal was drawn from.
import calls
import server/backend { Now, Staff, Tx, User }
import server/http { Request }
import ../share/calendar
import ../share/planner
import ../share/proposal { Basis, NewSowing, Proposal }
import ./plans
import ./sowings
import ./state { State, database }

// A large search may take a second or more, and `read` serves other people meanwhile.
export query draw(
  staff: Staff,
  request: Request,
  now: Now,
  season_id: Text,
  most_rows: Int,
) -> Proposal {
  user = User.of_staff(staff)
  database.read(request, db => drawn(user, db, now, season_id, most_rows))
}

pub fn drawn(user: User, db: State, now: Now, season_id: Str, most_rows: Int) -> Proposal {
  plan = plans.get(user, db, now, season_id)
  if proposal.obstacle(plan) is some(reason) { fail calls.invalid(reason) }
  free = plan.free_rows().size
  if not (1 <= most_rows <= free) {
    limits: Text = if free == 1 {
      "Only 1 row is free, so enter 1."
    } else {
      "Enter from 1 to {free} rows."
    }

    fail calls.invalid(limits, field: "most_rows")
  }

  Proposal { sowings: planner.sowings(plan, most_rows), plan, most_rows }
}

// Returns the new sowings' ids. If any of them is refused, none is saved.
export mutation accept(
  staff: Staff,
  edit db: State,
  edit tx: Tx,
  seen: Basis,
  ticked: List<NewSowing>,
) -> List<Text> {
  plan = plans.get(User.of_staff(staff), db, tx.now, seen.season_id)
  if difference(seen, proposal.basis(plan)) is some(what) {
    message: Text = "{what} since this proposal was drawn, so nothing was added."
    fail calls.invalid(message).with_code(proposal.out_of_date)
  }

  if ticked.is_empty() { fail calls.invalid("Tick at least one sowing.") }
  var ids = List<Text>()
  for sowing in ticked {
    if plan.variety(sowing.variety_id) is none {
      fail calls.invalid("That variety isn't in this season.")
    }

    if not plan.season.weekdays.has(sowing.placement.date.day_number()) {
      fail calls.invalid("This season is sown {plan.season.weekdays.summary()}.")
    }

    ids.push(sowings.add(staff, edit db, edit tx, sowing.variety_id, sowing.placement))
  }

  ids
}

// Only the first is named, since renaming a variety also puts its crosses in another order.
fn difference(was: Basis, now: Basis) -> Text? {
  if now.today != was.today {
    return "Today's date has changed to {calendar.short(now.today)}"
  }

  if now.season != was.season { return "The season's settings have changed" }
  if now.varieties != was.varieties { return "The varieties have changed" }
  if now.crosses != was.crosses { return "The crosses have changed" }
  if now.sowings != was.sowings { return "The sowings have changed" }
  none
}
