// A breeder claims a sowing that they're counting on, which stops it from being moved. Several
// breeders can claim the same one.
import calls { Seen }
import server/backend { Tx, User }
import ../share/flowering
import ../share/plan { ClaimFacts, SowingFacts }
import ./access
import ./history
import ./plan_spec { flowers }
import ./sowings
import ./state { Claim, State }

// If the row isn't as the breeder saw it, they're told, and nothing is claimed.
export mutation add(_: User, edit db: State, edit tx: Tx, seen: Seen<ClaimFacts>) {
  // The breeder then holds the sowing as they saw it. Other people's claims don't stand in the way.
  spec id = seen.value.sowing.id
  claim if succeeds {
    db.claims.row((id, tx.user_id)) is not none and is_as_seen(db, seen.value)
  }

  claim if is_as_seen(old db, seen.value) and seen.value.sowing.stage != :lost { succeeds }

  sowing_id = seen.value.sowing.id
  sowing = access.sowing(db, sowing_id)
  variety = access.variety(db, sowing.variety_id).details
  seen.check_unchanged(ClaimFacts {
    sowing: SowingFacts { id: sowing_id, placement: sowing.placement, stage: sowing.stage },
    variety_key: state.name_key(variety.name),
    flowering: flowering.period(variety, sowing.placement.date.day_number()),
  })

  if sowing.stage == :lost { fail calls.invalid("That sowing has been lost.") }
  key = (copy sowing_id, copy tx.user_id)
  if db.claims.has(key) { return }
  db.claims.insert(key, Claim { made_at: tx.now })
  history.record_sowing(edit db, edit tx, "claimed", sowing)
}

spec fn is_as_seen(db: State, facts: ClaimFacts) -> Bool {
  saved = db.sowings.row(facts.sowing.id) else return false
  variety = db.varieties.row(saved.variety_id)?.details else return false
  saved.placement == facts.sowing.placement
    and saved.stage == facts.sowing.stage
    and state.name_key(variety.name) == facts.variety_key
    and flowers(db, saved.variety_id, saved.placement, facts.flowering)
}

// This takes no breeder, so there's no way to ask for someone else's claim to be released.
export mutation release(_: User, edit db: State, edit tx: Tx, sowing_id: Text) {
  claim if succeeds { db.claims.row((sowing_id, tx.user_id)) is none }
  claim if sowings.has_its_variety(old db, sowing_id) { succeeds }

  if not db.claims.has((sowing_id, tx.user_id)) { return }
  sowing = access.sowing(db, sowing_id)
  db.claims.remove((sowing_id, tx.user_id))
  db.notices.remove((sowing_id, tx.user_id))
  history.record_sowing(edit db, edit tx, "released", sowing)
}
