// A manager asks for a whole plan, and accepts what she likes of it. Nothing is saved in between,
// so her page sends back what the proposal was drawn from.
import calls
import server/backend { Now, Staff, Tx, User }
import server/http { Request }
import ../share/calendar
import ../share/planner
import ../share/proposal { Basis, NewSowing, Proposal }
import ./access
import ./history { adds_lines }
import ./plans
import ./sowings
import ./state { Sowing, State, database }

// A large search may take a second or more, and `read` serves other people meanwhile.
export query draw(
  staff: Staff,
  request: Request,
  now: Now,
  season_id: Text,
  most_rows: Int,
) -> Proposal {
  user = User.of_staff(staff)
  database.read(request, db => drawn(user, db, now, season_id, most_rows))
}

pub fn drawn(user: User, db: State, now: Now, season_id: Str, most_rows: Int) -> Proposal {
  claim if succeeds {
    planner.fits(result.plan, result.sowings, min(most_rows, result.plan.free_rows().size))
      and planner.are_needed(result.plan, result.sowings)
  }

  plan = plans.get(user, db, now, season_id)
  if proposal.obstacle(plan) is some(reason) { fail calls.invalid(reason) }
  free = plan.free_rows().size
  if not (1 <= most_rows <= free) {
    limits: Text = if free == 1 {
      "Only 1 row is free, so enter 1."
    } else {
      "Enter from 1 to {free} rows."
    }

    fail calls.invalid(limits, field: "most_rows")
  }

  Proposal { sowings: planner.sowings(plan, most_rows), plan, most_rows }
}

// Returns the new sowings' ids. If any of them is refused, none is saved.
export mutation accept(
  staff: Staff,
  edit db: State,
  edit tx: Tx,
  seen: Basis,
  ticked: List<NewSowing>,
) -> List<Text> {
  claim if succeeds {
    ticked.size > 0 and adds_just(old db, db, seen.season_id, ticked, result)
  }

  claim if succeeds {
    adds_lines(old db, db, seen.season_id, ticked.size, tx.user_id, tx.now)
  }

  claim if succeeds {
    every it in ticked { is_allowed(old db, seen.season_id, it, tx.now) }
  }

  claim if succeeds {
    plans.get(User.of_staff(staff), old db, (old tx).now, seen.season_id) returns was
      and proposal.basis(was) == seen
  }

  plan = plans.get(User.of_staff(staff), db, tx.now, seen.season_id)
  if difference(seen, proposal.basis(plan)) is some(what) {
    message: Text = "{what} since this proposal was drawn, so nothing was added."
    fail calls.invalid(message).with_code(proposal.out_of_date)
  }

  if ticked.is_empty() { fail calls.invalid("Tick at least one sowing.") }
  var ids = List<Text>()
  spec before = db
  for i, sowing in ticked {
    invariant adds_just(before, db, seen.season_id, ticked[..i], ids)
    invariant adds_lines(before, db, seen.season_id, i, tx.user_id, tx.now)
    invariant every it in ticked[..i] { is_allowed(before, seen.season_id, it, tx.now) }

    ids.push(add_one(staff, edit db, edit tx, seen.season_id, sowing))
  }

  ids
}

fn add_one(staff: Staff, edit db: State, edit tx: Tx, season_id: Str, sowing: NewSowing) -> Text {
  claim if succeeds { adds_just(old db, db, season_id, [sowing], [result]) }
  claim if succeeds { adds_lines(old db, db, season_id, 1, tx.user_id, tx.now) }
  claim if succeeds { is_allowed(old db, season_id, sowing, tx.now) }

  if access.variety(db, sowing.variety_id).season_id != season_id {
    fail calls.invalid("That variety isn't in this season.")
  }

  weekdays = access.season(db, season_id).details.weekdays
  if not weekdays.has(sowing.placement.date.day_number()) {
    fail calls.invalid("This season is sown {weekdays.summary()}.")
  }

  sowings.add(staff, edit db, edit tx, sowing.variety_id, sowing.placement)
}

// Only the first is named, since renaming a variety also puts its crosses in another order.
fn difference(was: Basis, now: Basis) -> Text? {
  if now.today != was.today {
    return "Today's date has changed to {calendar.short(now.today)}"
  }

  if now.season != was.season { return "The season's settings have changed" }
  if now.varieties != was.varieties { return "The varieties have changed" }
  if now.crosses != was.crosses { return "The crosses have changed" }
  if now.sowings != was.sowings or now.lost_ids != was.lost_ids {
    return "The sowings have changed"
  }

  none
}

// ## What accepting does

// There's a new planned sowing for each that was ticked, under those ids. Apart from the history,
// nothing else has changed.
pub spec fn adds_just(
  before: State,
  after: State,
  season_id: Str,
  ticked: [NewSowing],
  ids: [Text],
) -> Bool {
  identical(after, State { ..before, sowings: after.sowings, history: after.history })
    and ids.size == ticked.size
    and (every j in 0..ids.size {
      every i in 0..j { ids[i] != ids[j] }
    })
    and (every i, it in ticked {
      before.sowings.row(ids[i]) is none
        and after.sowings.row(ids[i]) == Sowing {
          season_id,
          variety_id: it.variety_id,
          placement: it.placement,
          stage: :planned,
        }
    })
    and every id: Text {
      ids.has(id) or after.sowings.row(id) == before.sowings.row(id)
    }
}

spec fn is_allowed(db: State, season_id: Str, sowing: NewSowing, now: Moment) -> Bool {
  season = db.seasons.row(season_id)?.details else return false
  db.varieties.row(sowing.variety_id)?.season_id == season_id
    and sowing.placement.row <= season.rows
    and season.has_sowing_day(sowing.placement.date)
    and sowing.placement.date >= calendar.today(now)
}
