// These tests break each rule on purpose. The mutations never do, so nothing else would notice if a
// rule were weakened or removed.
import ../share/samples { on }
import ./nursery { at }

fn season(rows: Int) -> Season {
  (first_sowing, last_sowing) = (on("2027-02-20"), on("2027-04-15"))
  Season { details: SeasonDetails { name: "Dry", rows, first_sowing, last_sowing } }
}

fn variety(name: Str, days_to_flowering: Int = 85) -> Variety {
  Variety {
    season_id: "dry",
    details: VarietyDetails { name, days_to_flowering },
    author_id: "ana",
  }
}

fn cross(breeder_id: Str, male_id: Str) -> Cross {
  Cross { season_id: "dry", breeder_id, female_id: "IR64", male_id }
}

fn sowing(row: Int, date: Str, stage: Stage = :planned) -> Sowing {
  Sowing { season_id: "dry", variety_id: "IR64", placement: at(row, date), stage }
}

const made = Claim { made_at: Moment.epoch() }

fn asked_by(manager_id: Str) -> MoveRequest { MoveRequest { date: on("2027-03-09"), manager_id } }

// A sowing of that date was to flower after that many days.
fn notice(date: Str, days_to_flowering: Int) -> Notice {
  details = variety("IR64", days_to_flowering).details
  Notice { was: flowering.period(details, at(1, date).date.day_number()) }
}

fn dry_season() -> State {
  var db = State {}
  db.names.insert("cy", "Cy")
  for id in ["dry", "wet"] { db.seasons.insert(id, season(rows: 6)) }
  for name in ["IR64", "N22", "Dular", "Swarna"] { db.varieties.insert(name, variety(name)) }
  db.crosses.insert("anas", cross("ana", "N22"))
  db.crosses.insert("milas", cross("mila", "Swarna"))
  db.notes.insert(("ana", "anas"), Private("ana", Note { text: "Salt" }))
  db.sowings.insert("planned", sowing(1, "03-01"))
  db.sowings.insert("sown", sowing(2, "02-25", :sown))
  db.sowings.insert("claimed", sowing(3, "03-01"))
  db.sowings.insert("overdue", sowing(5, "02-26"))
  db.sowings.insert("lost", sowing(2, "02-21", :lost))
  db.sowings.insert("asked", sowing(6, "03-01"))
  db.varieties.insert("Basmati", Variety { ..variety("Basmati"), season_id: "wet" })
  basmati = Sowing { ..sowing(2, "02-25", :sown), season_id: "wet", variety_id: "Basmati" }
  db.sowings.insert("basmati", basmati)
  db.claims.insert(("claimed", "ana"), made)
  db.claims.insert(("sown", "mila"), made)
  db.claims.insert(("lost", "ana"), made)
  db.notices.insert(("sown", "mila"), notice("02-25", 80))
  db.requests.insert("asked", asked_by("mila"))
  db.history.insert(("dry", "1"), Event { at: Moment.epoch(), user_id: "ana", text: "claimed" })
  db
}

const now = on("2027-03-01").start_of_day()

fn line(user_id: Str) -> Event { Event { at: now, user_id, text: "did something" } }

// Returns the name of the rule that stops this edit of those rows, or "" if none does. It's made on
// March 1, and Mila and Noli are the managers. It comes with a line of history in each season of
// `lines_in`.
fn refusal(user_id: Str, lines_in: [Str] = ["dry", "wet"], make_edit: fn(edit State)) -> Text {
  role: Role = if user_id is "mila" | "noli" { :manager } else { :breeder }
  before = dry_season()
  var after = copy before
  var tx = saved_state.fake_tx(user_id, now, role.rank())
  make_edit(edit after)
  for season_id in lines_in { after.history.insert((season_id, "9"), line(user_id)) }
  saved_state.run_rules(before, after, edit tx)
  if tx.broken_rule is some(rule) { "{rule.text()}" } else { "" }
}

test "only a manager can set someone else's name" {
  expect refusal(each("ana", "mila"), db => db.names.put("ana", "Ana")) == ""
  expect refusal("ben", db => db.names.put("ana", "Ana")).contains("someone else's name")
}

test "nobody takes another's name" {
  expect refusal(each("ana", "mila"), db => db.names.put("ana", "CY")).contains("another's name")
  expect refusal("cy", db => db.names.put("cy", "CY")) == ""
}

test "only a manager sets up a season" {
  id = each("dry", "next")
  expect refusal("mila", lines_in: [id], db => db.seasons.put(id, season(rows: 7))) == ""
  expect refusal("ana", db => db.seasons.put(id, season(rows: 7))).contains("sets up a season")
}

test "a season is never deleted" {
  expect refusal("mila", db => db.seasons.remove(each("dry", "wet"))).contains("never deleted")
}

test "a variety's season exists" {
  stray = Variety { ..variety("Pokkali"), season_id: "next" }
  expect refusal("ana", lines_in: ["next"], db => db.varieties.put("new", stray))
    .contains("a variety's season")
}

test "only whoever entered a variety, or a manager, changes it" {
  later = variety("Dular", 90)
  expect refusal(each("ana", "mila"), db => db.varieties.put("Dular", later)) == ""
  expect refusal("ben", db => db.varieties.put("Dular", later)).contains("entered a variety")
  expect refusal("ben", db => db.varieties.remove("Dular")).contains("entered a variety")
}

test "a new variety is in its author's name, unless a manager has copied it" {
  (copied, made_up) = (Variety { ..variety("N22"), season_id: "wet" }, variety("Pokkali"))
  expect refusal("ana", db => db.varieties.put("new", made_up)) == ""
  expect refusal(each("ben", "mila"), db => db.varieties.put("new", made_up))
    .contains("its author's name")
  expect refusal("mila", db => db.varieties.put("new", copied)) == ""
  expect refusal("ben", db => db.varieties.put("new", copied)).contains("its author's name")

  altered = each(
    Variety { ..copied, author_id: "ben" },
    Variety { ..copied, details: variety("N22", 90).details },
  )
  expect refusal("mila", db => db.varieties.put("new", altered)).contains("its author's name")
}

test "a variety keeps its author and its season" {
  dular = variety("Dular")
  changed = each(Variety { ..dular, author_id: "mila" }, Variety { ..dular, season_id: "wet" })
  expect refusal(each("ana", "mila"), db => db.varieties.put("Dular", changed))
    .contains("keeps its author")
}

test "only a manager changes a sowing" {
  id = each("planned", "new")
  expect refusal("mila", db => db.sowings.put(id, sowing(4, "03-09"))) == ""
  expect refusal("ana", db => db.sowings.put(id, sowing(4, "03-09"))).contains("only a manager")
  expect refusal("ana", db => db.sowings.remove("planned")).contains("only a manager")
  expect refusal("ana", db => db.requests.put("claimed", asked_by("ana")))
    .contains("only a manager")
  expect refusal("ana", db => db.requests.remove("asked")).contains("only a manager")
}

fn lose_sown_row(edit db: State) {
  db.sowings.put("sown", sowing(2, "02-25", :lost))
  db.notices.remove(("sown", "mila"))
}

test "what's sown is fixed" {
  changed = each(sowing(2, "02-26", :sown), sowing(4, "02-25", :sown), sowing(2, "02-25"))
  expect refusal("mila", db => db.sowings.put("sown", changed)).contains("is fixed")
  expect refusal("mila", db => db.sowings.remove("sown")).contains("is fixed")
  expect refusal("mila", db => lose_sown_row(edit db)) == ""
  expect refusal("mila", db => db.sowings.put("sown", sowing(2, "02-26", :lost)))
    .contains("is fixed")
}

test "only what's sown can be lost" {
  (id, row) = each(("planned", 1), ("claimed", 3), ("new", 4))
  expect refusal("mila", db => db.sowings.put(id, sowing(row, "03-01", :lost)))
    .contains("can be lost")
}

test "what's lost stays lost" {
  revived = sowing(4, "02-21", each(Stage.planned, :sown, :lost))
  expect refusal("mila", db => db.sowings.put("lost", revived)).contains("is fixed")
  expect refusal("mila", db => db.sowings.remove("lost")).contains("is fixed")
}

test "nothing is planned for a day that has passed" {
  (id, row) = each(("planned", 1), ("new", 4))
  expect refusal("mila", db => db.sowings.put(id, sowing(row, "02-28"))).contains("has passed")
  expect refusal("mila", db => db.sowings.put(id, sowing(row, "03-01"))) == ""
  expect refusal("mila", db => db.sowings.put(id, sowing(row, "02-28", :sown))) == ""
}

test "an overdue sowing can change its row, but not go to another day that has passed" {
  expect refusal("mila", db => db.sowings.put("overdue", sowing(4, "02-26"))) == ""
  expect refusal("mila", db => db.sowings.put("overdue", sowing(5, "02-27"))).contains("has passed")
}

test "nothing is sown before its date" {
  (today, tomorrow) = (sowing(1, "03-01", :sown), sowing(1, "03-02", :sown))
  expect refusal("mila", db => db.sowings.put("planned", today)) == ""
  expect refusal("mila", db => db.sowings.put("planned", tomorrow)).contains("before its date")
}

test "a sowing fits its season's rows and days" {
  outside = each(sowing(7, "03-09"), sowing(4, "02-19", :sown), sowing(4, "04-16"))
  expect refusal("mila", db => db.sowings.put("new", outside)).contains("fits its season")
  expect refusal("mila", db => db.seasons.put("dry", season(rows: 1))).contains("fits its season")
}

test "the store refuses a second living sowing in a row" {
  sowings = dry_season().sowings
  expect sowings.has_conflict("new", sowing(each(1, 2), "03-01", each(Stage.planned, :sown)))
  expect not sowings.has_conflict("new", sowing(4, "03-01"))
  expect not sowings.has_conflict("new", sowing(1, "03-01", :lost))
  expect not sowings.has_conflict("new", Sowing { ..sowing(1, "03-01"), season_id: "wet" })
}

test "a sowing's variety is in its season" {
  unknown = Sowing { ..sowing(4, "03-09"), variety_id: "Pokkali" }
  expect refusal("mila", db => db.sowings.put("new", unknown)).contains("a sowing's variety")
  elsewhere = Sowing { ..sowing(4, "03-09"), season_id: "wet" }
  expect refusal("mila", db => db.sowings.put("new", elsewhere)).contains("a sowing's variety")
  expect refusal("mila", db => db.varieties.remove("IR64")).contains("a sowing's variety")
}

test "only its claimant makes or releases a claim" {
  other = each("ben", "mila")
  expect refusal("ana", db => db.claims.remove(("claimed", "ana"))) == ""
  expect refusal(other, db => db.claims.remove(("claimed", "ana"))).contains("only its claimant")
  expect refusal(other, db => db.claims.put(("sown", "ana"), made)).contains("only its claimant")
}

test "a lost sowing can be released, but not claimed" {
  expect refusal("ben", db => db.claims.put((each("planned", "sown"), "ben"), made)) == ""
  expect refusal("ben", db => db.claims.put(("lost", "ben"), made)).contains("isn't claimed")
  expect refusal("ana", db => db.claims.remove(("lost", "ana"))) == ""
}

test "a claim's sowing exists" {
  expect refusal("ben", db => db.claims.put(("gone", "ben"), made)).contains("a claim's sowing")
  expect refusal("mila", db => {
    db.claims.put(("planned", "mila"), made)
    db.sowings.remove("planned")
  }).contains("a claim's sowing")
}

test "a request is for a planned sowing" {
  expect refusal("mila", db => db.requests.put("claimed", asked_by("mila"))) == ""
  expect refusal("mila", db => db.requests.put(each("sown", "lost", "gone"), asked_by("mila")))
    .contains("for a planned sowing")
  expect refusal("mila", db => db.sowings.remove("asked")).contains("for a planned sowing")
  expect refusal("mila", db => db.sowings.put("asked", sowing(6, "03-01", :sown)))
    .contains("for a planned sowing")
}

test "a request is in its manager's name" {
  expect refusal("mila", db => db.requests.put(each("claimed", "asked"), asked_by("ben")))
    .contains("its manager's name")

  // Nor does a second manager put another date in the first one's name.
  later = MoveRequest { ..asked_by("mila"), date: on("2027-03-20") }
  expect refusal("noli", db => db.requests.put("asked", later)).contains("its manager's name")
}

test "a request ends when its sowing's date changes" {
  expect refusal("mila", db => db.sowings.put("asked", sowing(4, "03-01"))) == ""
  expect refusal("mila", db => db.sowings.put("asked", sowing(6, "03-09")))
    .contains("a request ends")
  expect refusal("mila", db => {
    db.sowings.put("asked", sowing(6, "03-09"))
    db.requests.remove("asked")
  }) == ""
}

test "what's claimed stays put" {
  swapped = Sowing { ..sowing(3, "03-01"), variety_id: "N22" }
  changed = each(sowing(3, "03-02"), sowing(4, "03-01"), sowing(3, "02-28", :sown), swapped)
  expect refusal("mila", db => db.sowings.put("claimed", changed)).contains("stays put")
  expect refusal("mila", db => db.sowings.remove("claimed")).contains("stays put")
  expect refusal("mila", db => db.sowings.put("claimed", sowing(3, "03-01", :sown))) == ""
}

test "under another's claim, a variety keeps its name, and only a manager changes its days" {
  ir64 = variety("IR64")
  expect refusal(each("ana", "mila", "noli"), db => db.varieties.put("IR64", variety("Pokkali")))
    .contains("keeps its name")
  briefer = Variety { ..ir64, details: VarietyDetails { ..ir64.details, flowering_days: 5 } }
  expect refusal("ana", db => db.varieties.put("IR64", each(variety("IR64", 90), briefer)))
    .contains("changes its days")
  expect refusal("ana", db => db.varieties.put("IR64", variety("IR 64"))) == ""
  expect refusal("ana", db => db.varieties.put("Dular", variety("Pokkali", 90))) == ""
}

fn rename(edit db: State, id: Str, name: Str) {
  _ = db.varieties.update(id, it => { it.details.name = name })
}

test "only a manager renames a variety that's sown, or in another's cross" {
  id = each("Basmati", "Swarna")
  expect refusal("ana", db => rename(edit db, id, "Pokkali")).contains("only a manager renames")
  expect refusal("ana", db => rename(edit db, id, id.upper_ascii())) == ""
  expect refusal("noli", db => rename(edit db, id, "Pokkali")) == ""
  expect refusal("ana", db => rename(edit db, "N22", "Pokkali")) == ""
}

// Ana has claimed a row of IR64, and Mila another, for which she has a notice from when it took 80
// days. This changes it from 85, and gives Ana a notice that it took `told`.
fn correct(edit db: State, days_to_flowering: Int, told: Int?) {
  db.varieties.put("IR64", variety("IR64", days_to_flowering))
  if told is some(days) { db.notices.put(("claimed", "ana"), notice("03-01", days)) }
}

test "a claimant is told when someone else changes their row's flowering dates" {
  manager = each("mila", "noli")
  expect refusal(manager, db => correct(edit db, 90, told: 85)) == ""
  expect refusal(manager, db => correct(edit db, 90, told: each(none, some(84))))
    .contains("is told")

  // Mila's notice has to go when her dates are back, and only then.
  expect refusal(manager, db => correct(edit db, 80, told: 85)).contains("is told")
  for (days, expected) in [(80, true), (90, false)] {
    broken = refusal(manager, db => {
      correct(edit db, days, told: 85)
      db.notices.remove(("sown", "mila"))
    })

    expect if expected { broken == "" } else { broken.contains("is told") }
  }
}

test "a notice is true, and stays until it's dismissed or moot" {
  milas = ("sown", "mila")
  expect refusal("mila", lines_in: [], db => db.notices.remove(milas)) == ""
  expect refusal(each("ana", "noli"), db => db.notices.remove(milas)).contains("a notice is true")
  expect refusal("noli", db => lose_sown_row(edit db)) == ""
  expect refusal("mila", db => db.notices.put(milas, notice("02-25", 81)))
    .contains("a notice is true")
  expect refusal("mila", db => db.notices.put(("claimed", "ana"), notice("03-01", each(80, 85))))
    .contains("a notice is true")
}

test "a notice is for a claim on a living sowing" {
  expect refusal("mila", db => db.claims.remove(("sown", "mila"))).contains("a notice is for")
  expect refusal("mila", db => db.sowings.put("sown", sowing(2, "02-25", :lost)))
    .contains("a notice is for")
  (id, date) = each(("planned", "03-01"), ("lost", "02-21"))
  expect refusal("mila", db => {
    correct(edit db, 90, told: 85)
    db.notices.put((id, "ana"), notice(date, 85))
  }).contains("a notice is for")
}

test "only its breeder enters or changes a cross" {
  (other, anas) = (each("ben", "mila"), cross("ana", "Dular"))
  expect refusal("ana", db => db.crosses.put("new", anas)) == ""
  expect refusal(other, db => db.crosses.put("new", anas)).contains("only its breeder")
  expect refusal(other, db => db.crosses.remove("anas")).contains("only its breeder")
}

test "a cross's parents are in its season" {
  expect refusal("ana", db => db.crosses.put("new", cross("ana", "Pokkali"))).contains("parents")
  motherless = Cross { ..cross("ana", "N22"), female_id: "Pokkali" }
  expect refusal("ana", db => db.crosses.put("new", motherless)).contains("parents")
  expect refusal("ana", db => db.varieties.remove("N22")).contains("parents")
}

test "only its breeder writes or removes a note" {
  note = Private("ana", Note { text: "Heat" })
  expect refusal("ana", db => db.notes.put(("ana", "anas"), note)) == ""
  key = (each("ana", "mila"), "anas")
  expect refusal("mila", db => db.notes.put(key, note)).contains("removes a note")
}

test "a note is on a cross of its breeder's, and goes with it" {
  note = Private("ben", Note { text: "Heat" })
  expect refusal("ben", db => db.notes.put(("ben", each("anas", "gone")), note))
    .contains("a note is on")
  expect refusal("ana", db => db.crosses.remove("anas")).contains("a note is on")
  expect refusal("ana", db => {
    db.crosses.remove("anas")
    db.notes.remove(("ana", "anas"))
  }) == ""
}

test "the history is never rewritten" {
  event = line("mila")
  expect refusal("mila", db => db.history.put(("dry", "2"), event)) == ""
  expect refusal("mila", db => db.history.put(("dry", "1"), event)).contains("never rewritten")
  expect refusal("mila", db => db.history.remove(("dry", "1"))).contains("never rewritten")
}

test "a line of history says who made the change, and when" {
  forged = each(line("ana"), line(""), Event { ..line("mila"), at: now - 1ms })
  expect refusal("mila", db => db.history.put(("dry", "2"), forged)).contains("who and when")
}

type Step =
  | resize
  | correct
  | enter
  | withdraw
  | sow
  | move
  | remove
  | hold
  | release
  | ask
  | relent

fn take_step(edit db: State, step: Step) {
  match step {
    :resize => db.seasons.put("dry", season(rows: 7))
    :correct => db.varieties.put("Dular", variety("Dular", 90))
    :enter => db.crosses.put("new", cross("mila", "N22"))
    :withdraw => db.crosses.remove("milas")
    :sow => db.sowings.put("new", sowing(4, "03-09"))
    :move => db.sowings.put("planned", sowing(1, "03-09"))
    :remove => db.sowings.remove("planned")
    :hold => db.claims.put(("planned", "mila"), made)
    :release => {
      db.claims.remove(("sown", "mila"))
      db.notices.remove(("sown", "mila"))
    }
    :ask => db.requests.put("claimed", asked_by("mila"))
    :relent => db.requests.remove("asked")
  }
}

test "each change to a plan is written in that season's history" {
  for step in Step.all {
    expect refusal("mila", lines_in: ["dry"], db => take_step(edit db, step)) == ""
    expect refusal("mila", lines_in: [], db => take_step(edit db, step)).contains("is written in")
    expect refusal("mila", lines_in: ["wet"], db => take_step(edit db, step))
      .contains("is written in")
  }
}

test "a note or a name needs no line of history" {
  note = Private("ana", Note { text: "Heat" })
  expect refusal("ana", lines_in: [], db => db.notes.put(("ana", "anas"), note)) == ""
  expect refusal("ana", lines_in: [], db => db.names.put("ana", "Ana")) == ""
}

// The spaces, the dashes and the invisible marks that text from a document or a web page may have.
const gaps: List<Str> = [
  " ", "\t", "\n", "\u{a0}", "\u{2009}", "\u{202f}", "\u{3000}",
  "-", "\u{2010}", "\u{2011}", "\u{2012}", "\u{2013}", "\u{2014}", "\u{2212}", "\u{ff0d}",
]

const unseen: List<Str> = ["", "\u{ad}", "\u{200b}", "\u{200e}", "\u{2060}", "\u{feff}"]
const separators = gaps + unseen

// The last three are digits, and the very last is a full-width 4.
const letters: [(Str, Str)] = [
  ("i", "I"), ("n", "N"), ("ñ", "N\u{303}"), (".", "."),
  ("6", "6"), ("0", "0"), ("\u{ff14}", "\u{ff14}"),
]

type Letter = Int where 0 <= it < 7
type Separator = Int where 0 <= it < 21
data Stroke { before: Separator, letter: Letter, is_upper: Bool, after: Separator }

fn typed(strokes: [Stroke]) -> Text {
  parts = strokes.map(it => {
    (lower, upper) = letters[it.letter]
    Text("{separators[it.before]}{if it.is_upper { upper } else { lower }}{separators[it.after]}")
  })

  parts.join("")
}

// What a breeder reads: each letter, and whether it's a digit that's set apart from the one before.
fn reading(strokes: [Stroke]) -> List<(Letter, Bool)> {
  List.filled_by(strokes.size, i => {
    is_break = i > 0
      and min(strokes[i - 1].letter, strokes[i].letter) >= 4
      and min(strokes[i - 1].after, strokes[i].before) < gaps.size
    (strokes[i].letter, is_break)
  })
}

test "two names are the same exactly when their letters, and the breaks in their numbers, are" (
  one: [Stroke; 3],
  other: [Stroke; 3],
) {
  // Two drawn names seldom have the same letters, so this also tries one that does.
  respelled = List.filled_by(3, i => Stroke { ..other[i], letter: one[i].letter })
  for strokes in [other.map(it => it), respelled] {
    expect (name_key(typed(one)) == name_key(typed(strokes))) == (reading(one) == reading(strokes))
  }
}
