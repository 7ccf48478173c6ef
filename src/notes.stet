// A breeder's private note on a cross, such as the trait that they're after. The others have to
// know its parents to share the rows, but they needn't know what it's for.
import calls { Edit }
import server/backend { Tx, User }
import server/private_rows { Private }
import ../share/details { NoteText }
import ./access
import ./state { Note, State }

export query text_of(user: User, db: State, cross_id: Text) -> NoteText {
  access.own_note(db, user.id, cross_id) else ""
}

export mutation save(
  _: User,
  edit db: State,
  edit tx: Tx,
  cross_id: Text,
  change: Edit<NoteText>,
) -> NoteText {
  // It leaves no trace that others could read, such as a line of history.
  claim identical(db, State { ..old db, notes: db.notes })

  _ = access.own_cross(db, tx.user_id, cross_id)
  text = change.over(access.own_note(db, tx.user_id, cross_id) else "")
  db.notes.put((tx.user_id, cross_id), Private(tx.user_id, Note { text }))
  text
}
