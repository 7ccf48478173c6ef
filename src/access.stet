// Who may see and do what. Queries and mutations get their rows from these functions, and don't
// test the user themselves. What only a manager may do takes `Staff` in place of `User`.
import calls
import server/backend { User }
import server/private_rows
import ../share/details { NoteText, VarietyDetails }
import ../share/flowering { Period }
import ../share/words
import ./account
import ./roles { Role }
import ./state { Cross, MoveRequest, Season, Sowing, State, Variety }

pub fn is_manager(user: User) -> Bool { user.role >= Role.manager.rank() }

// Everyone who is signed in shares every season.
pub fn seasons(db: State, _user: User) -> List<(Text, Season)> { db.seasons.all().to_list() }

pub fn season(db: State, id: Str) -> Season {
  db.seasons.get(id) else fail calls.not_found("There's no such season.")
}

// ## Varieties

pub fn varieties(db: State, season_id: Str) -> List<(Text, Variety)> {
  claim every listed in result {
    db.varieties.row(listed.0) == listed.1 and listed.1.season_id == season_id
  }

  claim every id: Text {
    if db.varieties.row(id) is some(saved) and saved.season_id == season_id {
      result.has((id, saved))
    }
  }

  db.varieties.all_with_key(it => it.season, season_id).to_list()
}

pub fn variety(db: State, id: Str) -> Variety {
  db.varieties.get(id) else fail calls.not_found("That variety has been removed.")
}

pub fn may_change_variety(user: User, saved: Variety) -> Bool {
  saved.author_id == user.id or is_manager(user)
}

pub fn variety_to_change(db: State, user: User, id: Str) -> Variety {
  saved = variety(db, id)
  if not may_change_variety(user, saved) {
    author = account.name_of(db, saved.author_id)
    fail calls.forbidden("Only {author} or the nursery manager can change {saved.details.name}.")
  }

  saved
}

// Refuses a change that would turn what others are counting on into something else.
pub fn check_variety_change(
  db: State,
  user: User,
  id: Str,
  was: VarietyDetails,
  now: VarietyDetails,
) {
  claim succeeds == (obstacle(db, user, id, was, now) is none)

  found = obstacle(db, user, id, was, now) else return
  renaming: Text = "{was.name} can't be renamed while it's"
  ask_manager = "Ask the nursery manager, or add a new variety."
  match found {
    :name_claimed(claimants) => {
      advice = "Ask them to release it, or add a new variety."
      fail calls.invalid("{renaming} claimed by {names_of(db, claimants)}. {advice}", field: "name")
    }
    :days_claimed(claimants) => {
      (names, advice) = (names_of(db, claimants), "Ask the nursery manager to correct them.")
      fail calls.invalid("{was.name} is claimed by {names}, so its days can't be changed. {advice}")
    }
    :in_a_cross(breeders) => {
      names = names_of(db, breeders)
      fail calls.invalid("{renaming} in a cross of {names}'s. {ask_manager}", field: "name")
    }
    :sown(row) => fail calls.invalid("{renaming} sown in row {row}. {ask_manager}", field: "name")
  }
}

// What stops a change to a variety. Each list has the ids of the other people whom it would affect.
type Obstacle =
  | name_claimed(claimants: List<Text>)
  | days_claimed(claimants: List<Text>)
  | in_a_cross(breeders: List<Text>)
  | sown(row: Int)

// Gives the first that applies. A manager can correct the days, which are only an estimate, and a
// mistaken name, unless that's claimed.
fn obstacle(db: State, user: User, id: Str, was: VarietyDetails, now: VarietyDetails) -> Obstacle? {
  spec same_name = state.name_key(now.name) == state.name_key(was.name)
  spec same_days =
    now.days_to_flowering == was.days_to_flowering and now.flowering_days == was.flowering_days
  spec is_unclaimed = living_claims(db, id).all(key => key.1 == user.id)
  spec is_only_theirs = every cross_id: Text {
    if db.crosses.row(cross_id) is some(it) and (it.female_id == id or it.male_id == id) {
      it.breeder_id == user.id
    }
  }

  spec is_unsown = every sowing_id: Text {
    if db.sowings.row(sowing_id) is some(it) and it.variety_id == id { it.stage != :sown }
  }

  // The rules would hold if every change were refused, so this also says when one is let through.
  spec claims_allow = is_unclaimed or (same_name and (same_days or is_manager(user)))
  spec may_have_name = is_manager(user) or same_name or (is_only_theirs and is_unsown)
  claim match result {
    none => claims_allow and may_have_name
    some(:name_claimed(_)) => not claims_allow and not same_name
    some(:days_claimed(_)) => not claims_allow and same_name
    some(:in_a_cross(_)) => claims_allow and not may_have_name and not is_only_theirs
    some(:sown(_)) => claims_allow and not may_have_name and is_only_theirs
  }

  is_renamed = state.name_key(now.name) != state.name_key(was.name)
  has_new_days =
    now.days_to_flowering != was.days_to_flowering or now.flowering_days != was.flowering_days
  if is_renamed or (has_new_days and not is_manager(user)) {
    others = living_claims(db, id).filter(key => key.1 != user.id).map(key => copy key.1)
    if not others.is_empty() {
      return if is_renamed { :name_claimed(others) } else { :days_claimed(others) }
    }
  }

  if not is_renamed or is_manager(user) { return none }
  its_crosses = db.crosses.all_with_key(it => it.parent, id).to_list()
  theirs = its_crosses.filter(((_, cross)) => not is_own_cross(user.id, cross))
  if not theirs.is_empty() {
    prove db.crosses.row(theirs[0].0) == theirs[0].1
    return :in_a_cross(theirs.map(((_, cross)) => copy cross.breeder_id))
  }

  its_sowings = db.sowings.all_with_key(it => it.variety, id).to_list()
  (_, sown) = try its_sowings.first_where(((_, saved)) => saved.stage == :sown)
  :sown(sown.placement.row)
}

// Each of those people once, as in "Ben and Mila".
fn names_of(db: State, user_ids: [Text]) -> Text {
  words.list(Set.of(user_ids).into_list().map(it => account.name_of(db, it)).sorted())
}

// ## Crosses

pub fn crosses(db: State, season_id: Str) -> List<(Text, Cross)> {
  claim every listed in result {
    db.crosses.row(listed.0) == listed.1 and listed.1.season_id == season_id
  }

  claim every id: Text {
    if db.crosses.row(id) is some(saved) and saved.season_id == season_id {
      result.has((id, saved))
    }
  }

  db.crosses.all_with_key(it => it.season, season_id).to_list()
}

pub fn is_own_cross(user_id: Str, saved: Cross) -> Bool { saved.breeder_id == user_id }

pub fn own_cross(db: State, user_id: Str, id: Str) -> Cross {
  saved = db.crosses.get(id) else fail calls.not_found("That cross has been withdrawn.")
  if not is_own_cross(user_id, saved) { fail calls.forbidden("That's another breeder's cross.") }
  saved
}

// This is the only way to look inside a note, as main.stet claims.
pub fn own_note(db: State, user_id: Str, cross_id: Str) -> NoteText? {
  claim if result is not none { db.notes.row((user_id, cross_id))?.owner == user_id }

  stored = try db.notes.get((user_id, cross_id))
  stored.read(private_rows.read_as(user_id))?.text
}

// ## Sowings

pub fn sowings(db: State, season_id: Str) -> List<(Text, Sowing)> {
  claim every listed in result {
    db.sowings.row(listed.0) == listed.1 and listed.1.season_id == season_id
  }

  claim every id: Text {
    if db.sowings.row(id) is some(saved) and saved.season_id == season_id {
      result.has((id, saved))
    }
  }

  db.sowings.all_with_key(it => it.season, season_id).to_list()
}

pub fn sowing(db: State, id: Str) -> Sowing {
  db.sowings.get(id) else fail calls.not_found("That sowing has been taken out of the plan.")
}

// The ids of the people who have claimed it, in the order that they did.
pub fn claimants(db: State, sowing_id: Str) -> List<Text> {
  claims = db.claims.all().under(sowing_id).to_list()
  claims.sorted_by(((_, made)) => made.made_at.ms()).map(((key, _)) => copy key.1)
}

// The key of each claim on a living sowing of that variety.
pub fn living_claims(db: State, variety_id: Str) -> List<(Text, Text)> {
  claim every key: (Text, Text) {
    result.has(key)
      == (db.claims.row(key) is not none
        and db.sowings.row(key.0) is some(saved)
        and saved.variety_id == variety_id
        and saved.stage != :lost)
  }

  its_sowings = db.sowings.all_with_key(it => it.variety, variety_id).to_list()
  var found = List<(Text, Text)>()
  for i, (id, saved) in its_sowings {
    invariant every key: (Text, Text) {
      found.has(key)
        == (db.claims.row(key) is not none
          and any done in its_sowings[..i] { done.0 == key.0 and done.1.stage != :lost })
    }

    if saved.stage != :lost { found.append(claims_on(db, id)) }
  }

  found
}

fn claims_on(db: State, sowing_id: Str) -> List<(Text, Text)> {
  claim every key: (Text, Text) {
    result.has(key) == (key.0 == sowing_id and db.claims.row(key) is not none)
  }

  db.claims.all().under(sowing_id).keys()
}

// When a sowing was to flower, if this person has a notice that it has changed.
pub fn own_notice(db: State, user_id: Str, sowing_id: Str) -> Period? {
  db.notices.get((sowing_id, user_id))?.was
}

pub fn request(db: State, sowing_id: Str) -> MoveRequest? { db.requests.get(sowing_id) }
