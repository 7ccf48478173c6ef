// A breeder claims a sowing that they're counting on, which stops it from being moved. Several
// breeders can claim the same one.
import calls { Seen }
import server/backend { Tx, User }
import ../share/plan { SowingFacts }
import ./access
import ./history
import ./sowings
import ./state { Claim, State }

// If the sowing has been moved since the breeder saw it, they're told, and nothing is claimed.
export mutation add(_: User, edit db: State, edit tx: Tx, seen: Seen<SowingFacts>) {
  // The breeder then holds the sowing as they saw it. Other people's claims don't stand in the way.
  spec id = seen.value.id
  claim if succeeds {
    db.claims.row((id, tx.user_id)) is not none
      and db.sowings.row(id)?.placement == seen.value.placement
  }

  claim if sowings.is_as_seen(old db, seen.value) and seen.value.stage != :lost { succeeds }

  sowing = sowings.as_seen(db, seen)
  if sowing.stage == :lost { fail calls.invalid("That sowing has been lost.") }
  key = (copy seen.value.id, copy tx.user_id)
  if db.claims.has(key) { return }
  db.claims.insert(key, Claim { made_at: tx.now })
  history.record_sowing(edit db, edit tx, "claimed", sowing)
}

// This takes no breeder, so there's no way to ask for someone else's claim to be released.
export mutation release(_: User, edit db: State, edit tx: Tx, sowing_id: Text) {
  claim if succeeds { db.claims.row((sowing_id, tx.user_id)) is none }
  claim if sowings.has_its_variety(old db, sowing_id) { succeeds }

  if not db.claims.has((sowing_id, tx.user_id)) { return }
  sowing = access.sowing(db, sowing_id)
  db.claims.remove((sowing_id, tx.user_id))
  db.notices.remove((sowing_id, tx.user_id))
  history.record_sowing(edit db, edit tx, "released", sowing)
}
