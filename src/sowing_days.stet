// A manager puts off a whole day's sowings at once, as when it's rained out.
import calls { Edit, Seen }
import server/backend { Staff, Tx, User }
import ../share/calendar
import ../share/details { Placement, PlanDate }
import ../share/plan { LivingFacts }
import ../share/put_off { listed, obstacle, out_of_date }
import ./history { adds_lines }
import ./plan_spec { flowers }
import ./plans
import ./sowings
import ./state { Sowing, State }

// Returns how many were moved. If any of them is refused, none is saved.
export mutation put_off(
  staff: Staff,
  edit db: State,
  edit tx: Tx,
  season_id: Text,
  day: PlanDate,
  seen: Seen<List<LivingFacts>>,
  date: PlanDate,
) -> Int {
  claim if succeeds {
    result == seen.value.size and result > 0 and moves_just(old db, db, seen.value, date)
  }

  claim if succeeds {
    every it in seen.value { has_its_row(old db, it) }
  }

  claim if succeeds { lists_the_day(old db, season_id, day, seen.value) }
  claim if succeeds {
    adds_lines(old db, db, season_id, result, tx.user_id, tx.now)
  }

  claim if succeeds {
    db.seasons.row(season_id)?.details is some(season)
      and season.first_sowing <= date <= season.last_sowing
      and date > day
      and date >= calendar.today(tx.now)
  }

  plan = plans.get(User.of_staff(staff), db, tx.now, season_id)
  to_move = listed(plan, day)
  seen.check_unchanged(to_move, message: out_of_date(day))
  if to_move.is_empty() {
    fail calls.invalid("There's no sowing on {calendar.short(day)} that can be moved.")
  }

  if obstacle(plan, day, date) is some(reason) { fail calls.invalid(reason, field: "date") }
  spec before = db
  prove lists_the_day(before, season_id, day, to_move)
  for i, it in to_move {
    invariant moves_just(before, db, to_move[..i], date)
    invariant adds_lines(before, db, season_id, i, tx.user_id, tx.now)
    invariant every done in to_move[..i] { has_its_row(before, done) }

    move_one(staff, edit db, edit tx, it, date)
  }

  to_move.size
}

// This is the same as moving it by hand.
fn move_one(staff: Staff, edit db: State, edit tx: Tx, shown: LivingFacts, date: PlanDate) {
  require date != shown.sowing.placement.date

  claim if succeeds {
    moves_just(old db, db, [shown], date) and has_its_row(old db, shown)
  }

  claim if succeeds {
    (old db).sowings.row(shown.sowing.id) is some(saved)
      and adds_lines(old db, db, saved.season_id, 1, tx.user_id, tx.now)
  }

  was = shown.sowing.placement
  change = Edit.of(was, Placement { row: was.row, date })
  _ = sowings.move(staff, edit db, edit tx, shown.sowing.id, change)
}

// ## What putting off does

// The list has each of that day's planned sowings that nobody has claimed, once, with the row and
// the dates that are saved. It has no other.
pub spec fn lists_the_day(db: State, season_id: Str, day: PlanDate, list: [LivingFacts]) -> Bool {
  (every it in list {
    is_due(db, season_id, day, it.sowing.id)
      and db.sowings.row(it.sowing.id) is some(saved)
      and saved.placement == it.sowing.placement
      and saved.variety_id == it.variety_id
      and flowers(db, saved.variety_id, saved.placement, it.flowering)
  })
    and (every j in 0..list.size {
      every i in 0..j { list[i].sowing.id != list[j].sowing.id }
    })
    and every id: Text {
      if is_due(db, season_id, day, id) { is_among(list, id) }
    }
}

pub spec fn is_due(db: State, season_id: Str, day: PlanDate, id: Str) -> Bool {
  db.sowings.row(id) is some(saved)
    and saved.season_id == season_id
    and saved.stage == :planned
    and saved.placement.date == day
    and db.claims.count_in(:under(id)) == 0
}

pub spec fn is_among(list: [LivingFacts], id: Str) -> Bool {
  any it in list { it.sowing.id == id }
}

// Each listed sowing has the new date and its old row, and any request to move it has ended. Apart
// from the history, nothing else has changed.
pub spec fn moves_just(before: State, after: State, list: [LivingFacts], date: PlanDate) -> Bool {
  identical(after, State {
    ..before,
    sowings: after.sowings,
    requests: after.requests,
    history: after.history,
  })
    and every id: Text {
      if is_among(list, id) {
        before.sowings.row(id) is some(was)
          and after.sowings.row(id)
            == Sowing { ..was, placement: Placement { row: was.placement.row, date } }
          and after.requests.row(id) is none
      } else {
        after.sowings.row(id) == before.sowings.row(id)
          and after.requests.row(id) == before.requests.row(id)
      }
    }
}

spec fn has_its_row(db: State, shown: LivingFacts) -> Bool {
  saved = db.sowings.row(shown.sowing.id) else return false
  db.seasons.row(saved.season_id) is some(season) and saved.placement.row <= season.details.rows
}
