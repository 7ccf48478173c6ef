// The parent varieties. Each season has its own, since days to flowering differ between seasons.
import calls { Edit, Seen }
import server/backend { Staff, Tx, User }
import ../share/details { VarietyDetails }
import ./access
import ./history
import ./notices
import ./state { State, Variety }

export mutation add(
  user: User,
  edit db: State,
  edit tx: Tx,
  season_id: Text,
  details: VarietyDetails,
) -> Text {
  _ = access.season(db, season_id)
  id = tx.new_id()
  check_name_is_free(db, season_id, details.name, id)
  db.varieties.insert(id, Variety { season_id, details, author_id: user.id })
  history.record(edit db, edit tx, season_id, "added {describe(details)}")
  id
}

export mutation update(
  user: User,
  edit db: State,
  edit tx: Tx,
  id: Text,
  change: Edit<VarietyDetails>,
) -> VarietyDetails {
  saved = access.variety_to_change(db, user, id)
  details = change.over(saved.details)
  if details == saved.details { return details }
  access.check_variety_change(db, user, id, saved.details, details)
  check_name_is_free(db, saved.season_id, details.name, id)
  db.varieties.put(id, Variety { ..saved, details })
  notices.tell_claimants(edit db, tx.user_id, id, saved.details, details)
  text: Text = "changed {describe(saved.details)} to {describe(details)}"
  history.record(edit db, edit tx, saved.season_id, text)
  details
}

export mutation remove(
  user: User,
  edit db: State,
  edit tx: Tx,
  id: Text,
  seen: Seen<VarietyDetails>,
) {
  saved = access.variety_to_change(db, user, id)
  seen.check_unchanged(saved.details)
  if db.sowings.count_by(it => it.variety, id) > 0 {
    fail calls.invalid("{saved.details.name} has a sowing, so it has to stay.")
  }

  if db.crosses.count_by(it => it.parent, id) > 0 {
    fail calls.invalid("{saved.details.name} is in a cross, so it has to stay.")
  }

  db.varieties.remove(id)
  history.record(edit db, edit tx, saved.season_id, "removed {saved.details.name}")
}

// Saves typing the same parents each season. Each copy can still be corrected by whoever entered
// the original, and a name that this season already has is left alone. Returns how many it copied.
export mutation copy_all(
  _: Staff,
  edit db: State,
  edit tx: Tx,
  season_id: Text,
  from_id: Text,
) -> Int {
  (_, from) = (access.season(db, season_id), access.season(db, from_id))
  missing = access.varieties(db, from_id).filter(((_, variety)) => {
    db.varieties.find(it => it.name, (season_id, state.name_key(variety.details.name))) is none
  })

  if missing.is_empty() { return 0 }

  spec before = db
  for (_, variety) in missing {
    // All that has changed so far is that this season has gained copies.
    invariant every id: Text {
      db.varieties.row(id) == before.varieties.row(id)
        or (before.varieties.row(id) is none
          and db.varieties.row(id) is some(added)
          and added.season_id == season_id
          and before.has_original_of(added))
    }

    db.varieties.insert(tx.new_id(), Variety { ..variety, season_id })
  }

  text: Text = "copied {missing.size.with_noun("variety", "varieties")} from {from.details.name}"
  history.record(edit db, edit tx, season_id, text)
  missing.size
}

fn describe(variety: VarietyDetails) -> Text {
  "{variety.name} (flowers after {variety.days_to_flowering} days, for {variety.flowering_days})"
}

// If one variety were entered twice, its sowings would only count for some of its crosses.
fn check_name_is_free(db: State, season_id: Str, name: Str, own_id: Str) {
  (id, other) = db.varieties.find(it => it.name, (season_id, state.name_key(name))) else return
  if id != own_id {
    fail calls.invalid("{other.details.name} is already in this season.", field: "name")
  }
}
