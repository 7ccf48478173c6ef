// These tests break each rule on purpose. The mutations never do, so nothing else would notice if a
// rule were weakened or removed.
import ../share/calendar { on }

fn season(rows: Int) -> Season {
  (first_sowing, last_sowing) = (on("2027-02-20"), on("2027-04-15"))
  Season { details: SeasonDetails { name: "Dry", rows, first_sowing, last_sowing } }
}

fn variety(name: Str, days_to_flowering: Int = 85) -> Variety {
  Variety {
    season_id: "dry",
    details: VarietyDetails { name, days_to_flowering },
    author_id: "ana",
  }
}

fn nursery() -> State {
  var db = State {}
  db.seasons.insert("dry", season(rows: 4))
  for name in ["IR64", "N22", "Dular"] { db.varieties.insert(name, variety(name)) }
  db
}

// Returns the name of the rule that stops this edit of the nursery, or "" if none does. It's made
// on March 1, and Mila is the manager.
fn refusal(user_id: Str, make_edit: fn(edit State)) -> Text {
  role: Role = if user_id == "mila" { :manager } else { :breeder }
  before = nursery()
  var after = copy before
  var tx = saved_state.fake_tx(user_id, on("2027-03-01").start_of_day(), role.rank())
  make_edit(edit after)
  saved_state.run_rules(before, after, edit tx)
  if tx.broken_rule is some(rule) { "{rule.text()}" } else { "" }
}

test "only a manager can set someone else's name" {
  expect refusal(each("ana", "mila"), db => db.names.put("ana", "Ana")) == ""
  expect refusal("ben", db => db.names.put("ana", "Ana")).contains("someone else's name")
}

test "only a manager sets up a season" {
  id = each("dry", "wet")
  expect refusal("mila", db => db.seasons.put(id, season(rows: 5))) == ""
  expect refusal("ana", db => db.seasons.put(id, season(rows: 5))).contains("sets up a season")
}

test "only whoever entered a variety, or a manager, changes it" {
  later = variety("Dular", 90)
  expect refusal(each("ana", "mila"), db => db.varieties.put("Dular", later)) == ""
  expect refusal("ben", db => db.varieties.put("Dular", later)).contains("entered a variety")
  expect refusal("ben", db => db.varieties.remove("Dular")).contains("entered a variety")
}
