// The crosses that each breeder wants. Two breeders may want the same one.
import calls
import server/backend { Tx, User }
import ../share/calendar
import ./access
import ./history
import ./state { Cross, State }

export mutation add(_: User, edit db: State, edit tx: Tx, female_id: Text, male_id: Text) -> Text {
  (female, male) = (access.variety(db, female_id), access.variety(db, male_id))
  if female_id == male_id {
    fail calls.invalid("Choose two different varieties.", field: "male_id")
  }

  if female.season_id != male.season_id {
    fail calls.invalid("Both parents have to be in the same season.")
  }

  if db.crosses.find(it => it.wish, (tx.user_id, female_id, male_id)) is not none {
    fail calls.invalid("You've already entered {female.details.name} × {male.details.name}.")
  }

  id = tx.new_id()
  cross = Cross { season_id: female.season_id, breeder_id: tx.user_id, female_id, male_id }
  db.crosses.insert(id, cross)
  text: Text = "entered {name(db, cross)}"
  history.record(edit db, edit tx, cross.season_id, text)
  id
}

// A cross that has been made needs no more sowings.
export mutation set_made(_: User, edit db: State, edit tx: Tx, id: Text, is_made: Bool) {
  var cross = access.own_cross(db, tx.user_id, id)
  if is_made == (cross.made_on is not none) { return }
  cross.made_on = if is_made { calendar.today(tx.now) } else { none }
  db.crosses.put(id, cross)
  text: Text = "marked {name(db, cross)} as {if is_made { "made" } else { "not made" }}"
  history.record(edit db, edit tx, cross.season_id, text)
}

export mutation withdraw(_: User, edit db: State, edit tx: Tx, id: Text) {
  cross = access.own_cross(db, tx.user_id, id)
  db.crosses.remove(id)
  db.notes.remove((tx.user_id, id))
  text: Text = "withdrew {name(db, cross)}"
  history.record(edit db, edit tx, cross.season_id, text)
}

fn name(db: State, cross: Cross) -> Text {
  (female, male) = (access.variety(db, cross.female_id), access.variety(db, cross.male_id))
  "{female.details.name} × {male.details.name}"
}
