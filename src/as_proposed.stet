// Proves that straight after a proposal is accepted, every cross stands as its reader was told.
// Nothing calls this code.
import server/backend { Staff, Tx, User }
import ../share/coverage { is_listed, same_standing }
import ../share/flowering { Period }
import ../share/plan { Cross, Plan, Sowing }
import ../share/planner
import ../share/proposal { NewSowing }
import ../share/what_if
import ./plan_spec { flowers, is_saved, shows_what_is_saved }
import ./plans
import ./proposals
import ./state { State }

// This does as the page does, with a proposal that was drawn from `plan` at any earlier time.
// `chosen` is whichever of its sowings are ticked.
pub fn stands_as_shown(
  staff: Staff,
  edit db: State,
  edit tx: Tx,
  plan: Plan,
  chosen: [Sowing],
  cross: Cross,
) -> ProofOnly<Bool> fails nothing {
  proved require planner.fits(plan, chosen, plan.free_rows().size)

  claim result

  ticked = proposal.placed(plan, chosen)
  shown = what_if.with_all(plan, ticked)
  (seen, sent) = (proposal.basis(plan), proposal.to_add(ticked))

  user = User.of_staff(staff)
  spec before = db
  was = plans.get(user, db, tx.now, plan.id) catch _ { return proof_only(true) }
  ids = proposals.accept(staff, edit db, edit tx, seen, sent) catch _ { return proof_only(true) }
  now = plans.get(user, db, tx.now, plan.id) catch _ { return proof_only(true) }

  prove proposal.basis(was) == seen
  prove now.today == plan.today and now.season == plan.season
  prove was.sowings.size == plan.sowings.size and every i, it in was.sowings {
    it.variety_id == plan.sowings[i].variety_id and it.flowering == plan.sowings[i].flowering
  }

  prove was.varieties.size == plan.varieties.size and every i, it in plan.varieties {
    it.id == was.varieties[i].id and it.details == was.varieties[i].details
  }

  prove every it in plan.varieties { before.varieties.row(it.id)?.details == it.details }
  prove every it in ticked { flowers(before, it.variety_id, it.placement, it.flowering) }

  proof shows_what_is_saved(before, was)
  proof shows_what_is_saved(db, now)
  proof saves_what_is_ticked(before, db, plan.id, ticked, sent, ids)
  prove every variety_id: Text {
    every period: Period {
      is_listed(now.sowings, variety_id, period) == is_listed(shown.sowings, variety_id, period)
    }
  }

  (stands, was_told) = (coverage.standing(now, cross), coverage.standing(shown, cross))
  proof same_standing(now, shown, cross)
  proof_only(stands == was_told)
}

proof fn saves_what_is_ticked(
  before: State,
  after: State,
  season_id: Str,
  ticked: [Sowing],
  sent: [NewSowing],
  ids: [Text],
) {
  require proposals.adds_just(before, after, season_id, sent, ids) and sent.size == ticked.size
  require every i, it in ticked {
    sent[i].variety_id == it.variety_id
      and sent[i].placement == it.placement
      and flowers(before, it.variety_id, it.placement, it.flowering)
  }

  claim every variety_id: Text {
    every period: Period {
      is_saved(after, season_id, variety_id, period)
        == (is_saved(before, season_id, variety_id, period)
          or is_listed(ticked, variety_id, period))
    }
  }
}
