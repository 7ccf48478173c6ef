// Who may see and do what. Queries and mutations get their rows from these functions, and don't
// test the user themselves. What only a manager may do takes `Staff` in place of `User`.
import calls
import server/backend { User }
import server/private_rows
import ../share/details { NoteText }
import ./account
import ./roles { Role }
import ./state { Cross, MoveRequest, Season, Sowing, State, Variety }

pub fn is_manager(user: User) -> Bool { user.role >= Role.manager.rank() }

// Everyone who is signed in shares every season.
pub fn seasons(db: State, _user: User) -> List<(Text, Season)> { db.seasons.all().to_list() }

pub fn season(db: State, id: Str) -> Season {
  db.seasons.get(id) else fail calls.not_found("There's no such season.")
}

// ## Varieties

pub fn varieties(db: State, season_id: Str) -> List<(Text, Variety)> {
  claim every listed in result {
    db.varieties.row(listed.0) == listed.1 and listed.1.season_id == season_id
  }

  claim every id: Text {
    if db.varieties.row(id) is some(saved) and saved.season_id == season_id {
      result.has((id, saved))
    }
  }

  db.varieties.all_with_key(it => it.season, season_id).to_list()
}

pub fn variety(db: State, id: Str) -> Variety {
  db.varieties.get(id) else fail calls.not_found("That variety has been removed.")
}

pub fn may_change_variety(user: User, saved: Variety) -> Bool {
  saved.author_id == user.id or is_manager(user)
}

pub fn variety_to_change(db: State, user: User, id: Str) -> Variety {
  saved = variety(db, id)
  if not may_change_variety(user, saved) {
    author = account.name_of(db, saved.author_id)
    fail calls.forbidden("Only {author} or the nursery manager can change {saved.details.name}.")
  }

  saved
}

// ## Crosses

pub fn crosses(db: State, season_id: Str) -> List<(Text, Cross)> {
  claim every listed in result {
    db.crosses.row(listed.0) == listed.1 and listed.1.season_id == season_id
  }

  claim every id: Text {
    if db.crosses.row(id) is some(saved) and saved.season_id == season_id {
      result.has((id, saved))
    }
  }

  db.crosses.all_with_key(it => it.season, season_id).to_list()
}

pub fn is_own_cross(user_id: Str, saved: Cross) -> Bool { saved.breeder_id == user_id }

pub fn own_cross(db: State, user_id: Str, id: Str) -> Cross {
  saved = db.crosses.get(id) else fail calls.not_found("That cross has been withdrawn.")
  if not is_own_cross(user_id, saved) { fail calls.forbidden("That's another breeder's cross.") }
  saved
}

// This is the only way to look inside a note, as main.stet claims.
pub fn own_note(db: State, user_id: Str, cross_id: Str) -> NoteText? {
  claim if result is not none { db.notes.row((user_id, cross_id))?.owner == user_id }

  stored = try db.notes.get((user_id, cross_id))
  stored.read(private_rows.read_as(user_id))?.text
}

// ## Sowings

pub fn sowings(db: State, season_id: Str) -> List<(Text, Sowing)> {
  claim every listed in result {
    db.sowings.row(listed.0) == listed.1 and listed.1.season_id == season_id
  }

  claim every id: Text {
    if db.sowings.row(id) is some(saved) and saved.season_id == season_id {
      result.has((id, saved))
    }
  }

  db.sowings.all_with_key(it => it.season, season_id).to_list()
}

pub fn sowing(db: State, id: Str) -> Sowing {
  db.sowings.get(id) else fail calls.not_found("That sowing has been taken out of the plan.")
}

// The ids of the people who have claimed it, in the order that they did.
pub fn claimants(db: State, sowing_id: Str) -> List<Text> {
  claims = db.claims.all().under(sowing_id).to_list()
  claims.sorted_by(((_, made)) => made.made_at.ms()).map(((key, _)) => copy key.1)
}

pub fn request(db: State, sowing_id: Str) -> MoveRequest? { db.requests.get(sowing_id) }
