// Proves that writing, changing or deleting a breeder's note makes no difference to what anyone
// else is told, even an admin. Nothing calls this code.
import calls { Edit }
import server/backend { Now, Tx, User }
import server/private_rows { Private }
import ../share/details { NoteText }
import ./account
import ./history
import ./notes
import ./plans
import ./proposals
import ./seasons
import ./state { Note, State }

// That breeder's note on that cross becomes `note`, or is deleted if that's none.
pub data Secret { breeder_id: Text, cross_id: Text, note: Private<Note>? }

fn change_note(edit db: State, secret: Secret) {
  key = (copy secret.breeder_id, copy secret.cross_id)
  if secret.note is some(note) { db.notes.put(key, note) } else { db.notes.remove(key) }
}

// A refusal can give a secret away too, so those are compared as well.
type Outcome<T, E> = replied(T) | refused(E)

fn outcome<T, E>(call: fn() -> T fails E) -> Outcome<T, E> {
  :replied(call() catch failure { return :refused(failure) })
}

// This has each query that takes the State. Add any new one to both lists.
pub fn hidden_from_queries(
  edit db: State,
  user: User,
  now: Now,
  secret: Secret,
  id: Text,
  cursor: Text?,
  rows: Int,
) -> ProofOnly<Bool> fails nothing {
  claim result

  if user.id == secret.breeder_id { return proof_only(true) }
  before = (
    outcome(() => account.my_name(user, db)),
    outcome(() => history.list(user, db, id, cursor)),
    outcome(() => notes.text_of(user, db, id)),
    outcome(() => plans.current_season(user, db, now)),
    outcome(() => plans.get(user, db, now, id)),
    outcome(() => proposals.drawn(user, db, now, id, rows)),
    outcome(() => seasons.list(user, db)),
  )
  change_note(edit db, secret)
  after = (
    outcome(() => account.my_name(user, db)),
    outcome(() => history.list(user, db, id, cursor)),
    outcome(() => notes.text_of(user, db, id)),
    outcome(() => plans.current_season(user, db, now)),
    outcome(() => plans.get(user, db, now, id)),
    outcome(() => proposals.drawn(user, db, now, id, rows)),
    outcome(() => seasons.list(user, db)),
  )
  proof_only(identical(before, after))
}

// A save compares its edit with the saved text, so it could otherwise be used to test a guess.
pub fn hidden_from_saving(
  edit db: State,
  edit tx: Tx,
  user: User,
  secret: Secret,
  cross_id: Text,
  change: Edit<NoteText>,
) -> ProofOnly<Bool> fails nothing {
  claim result

  if tx.user_id == secret.breeder_id { return proof_only(true) }
  var other = copy db

  // allow(lost-edit): this copy is only for comparing the two replies.
  change_note(edit other, secret)
  before = outcome(() => notes.save(user, edit db, edit tx, cross_id, change))
  after = outcome(() => notes.save(user, edit other, edit tx, cross_id, change))
  proof_only(identical(before, after))
}
