// Tells a claimant that their row flowers on other days, because someone has changed its variety.
import calls { Seen }
import server/backend { Tx, User }
import ../share/details { VarietyDetails }
import ../share/flowering
import ../share/plan { NewDates }
import ./access
import ./plan_spec { flowers }
import ./state { Notice, State }

// Call this when that user changes a variety's figures from `was` to `now`.
pub fn tell_claimants(
  edit db: State,
  user_id: Str,
  variety_id: Str,
  was: VarietyDetails,
  now: VarietyDetails,
) {
  before = copy db  // Each notice is worked out from the rows as they were, whatever the order.
  keys = access.living_claims(db, variety_id)
  for i, key in keys {
    invariant identical(db, State { ..before, notices: db.notices })
    invariant every other: (Text, Text) {
      db.notices.row(other)
        == if keys[..i].has(other) {
          notice_due(before, user_id, other, was, now)
        } else {
          before.notices.row(other)
        }
    }

    match notice_due(before, user_id, key, was, now) {
      some(notice) => db.notices.put(key, notice)
      none => db.notices.remove(key)
    }
  }
}

// An open notice keeps its first dates, whoever changes them again, until they're right once more.
fn notice_due(
  db: State,
  user_id: Str,
  key: (Text, Text),
  was: VarietyDetails,
  now: VarietyDetails,
) -> Notice? {
  sown = (try db.sowings.get(key.0)).placement.date.day_number()
  known =
    db.notices.get(key)?.was else flowering.period(if key.1 == user_id { now } else { was }, sown)
  if known == flowering.period(now, sown) { none } else { Notice { was: known } }
}

// If the dates have changed again since the claimant read them, they're told, and the notice stays.
export mutation dismiss(_: User, edit db: State, edit tx: Tx, seen: Seen<NewDates>) {
  spec id = seen.value.sowing_id
  claim if succeeds { db.notices.row((id, tx.user_id)) is none }
  claim identical(db.claims, (old db).claims)

  // Nobody dismisses dates that they haven't seen.
  claim if succeeds and (old db).notices.row((id, tx.user_id)) is not none {
    db.sowings.row(id) is some(saved)
      and flowers(db, saved.variety_id, saved.placement, seen.value.now)
  }

  sowing_id = seen.value.sowing_id
  was = access.own_notice(db, tx.user_id, sowing_id) else return
  sowing = access.sowing(db, sowing_id)
  variety = access.variety(db, sowing.variety_id).details
  now = flowering.period(variety, sowing.placement.date.day_number())
  seen.check_unchanged(NewDates { sowing_id, was, now })
  db.notices.remove((sowing_id, tx.user_id))
}
