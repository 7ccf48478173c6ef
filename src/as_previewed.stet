// Proves that once a day is put off, every cross stands as the preview said that it would. Nothing
// calls this code.
import calls { Seen }
import server/backend { Staff, Tx, User }
import ../share/coverage { is_listed, same_standing }
import ../share/details { PlanDate }
import ../share/flowering { Period }
import ../share/plan { Cross }
import ../share/put_off
import ./plan_spec { flowers }
import ./plans
import ./sowing_days
import ./state { State }

// This does as the page does, with nothing else changing between the preview and the press.
pub fn stands_as_previewed(
  staff: Staff,
  edit db: State,
  edit tx: Tx,
  season_id: Text,
  day: PlanDate,
  date: PlanDate,
  cross: Cross,
) -> ProofOnly<Bool> fails nothing {
  claim result

  user = User.of_staff(staff)
  spec before = db
  plan = plans.get(user, db, tx.now, season_id) catch _ { return proof_only(true) }
  (shown, seen) = (put_off.after(plan, day, date), Seen.of(put_off.listed(plan, day)))
  _ = sowing_days.put_off(staff, edit db, edit tx, season_id, day, seen, date) catch _ {
    return proof_only(true)
  }

  now = plans.get(user, db, tx.now, season_id) catch _ { return proof_only(true) }

  prove every it in plan.sowings {
    sowing_days.is_among(seen.value, it.id)
      == (it.stage == :planned and it.placement.date == day and it.claimants.is_empty())
  }

  prove every it in shown.sowings {
    db.sowings.row(it.id) is some(saved)
      and saved.season_id == season_id
      and saved.stage != :lost
      and saved.variety_id == it.variety_id
      and flowers(db, it.variety_id, saved.placement, it.flowering)
  }

  prove every it in now.sowings {
    any other in shown.sowings { other.id == it.id }
  }

  prove every it in shown.sowings {
    any other in now.sowings { other.id == it.id }
  }

  prove every variety_id: Text {
    every period: Period {
      is_listed(now.sowings, variety_id, period) == is_listed(shown.sowings, variety_id, period)
    }
  }

  (stands, was_told) = (coverage.standing(now, cross), coverage.standing(shown, cross))
  proof same_standing(now, shown, cross)
  proof_only(stands == was_told)
}
