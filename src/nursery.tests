// The nursery that most scenes begin with. They start on March 1, 2027.
import calls { Edit, Seen }
import test_tabs { BrowserTab }
import server/scenarios { TestClient }
import ../share/details { Margin, Placement, SeasonDetails, VarietyDetails }
import ../share/plan { ClaimFacts, Plan, Sowing, SowingFacts }
import ../share/samples { on, only_on }
import ./crosses
import ./people { invited }
import ./plans
import ./seasons { dry_season }
import ./sowings
import ./varieties

// Mila is the manager, and Ana and Ben are breeders. `id` is the season's.
pub data Nursery { id: Text, mila: TestClient, ana: TestClient, ben: TestClient }

// Ana has entered IR64 and Azucena, and Ben has entered N22.
pub fn nursery(rows: Int = 6) -> Nursery {
  mila = invited("Mila", :manager).0
  id = mila.send(Server.seasons.add(dry_season(rows)))
  made = Nursery { id, mila, ana: invited("Ana").0, ben: invited("Ben").0 }
  _ = made.ana.send(Server.varieties.add(id, figures("IR64", 85)))
  _ = made.ana.send(Server.varieties.add(id, figures("Azucena", 100, flowering_days: 5)))
  _ = made.ben.send(Server.varieties.add(id, figures("N22", 70)))
  made
}

// The same, in a season that's only sown on Mondays.
pub fn monday_nursery(margin: Margin = 3) -> Nursery {
  made = nursery()
  mondays = SeasonDetails { ..dry_season(), margin, weekdays: only_on([1]) }
  _ = made.mila.send(Server.seasons.update(made.id, Edit.of(dry_season(), mondays)))
  made
}

pub fn figures(name: Str, days_to_flowering: Int, flowering_days: Int = 7) -> VarietyDetails {
  VarietyDetails { name, days_to_flowering, flowering_days }
}

pub fn Nursery.open(self, person: TestClient, screen: Str = "") -> BrowserTab {
  person.open_tab("/seasons/{@id}{screen}")
}

pub fn Nursery.plan(self) -> Plan { @mila.send(Server.plans.get(@id)) }

pub fn Nursery.variety(self, name: Str) -> Text {
  copy (@plan().varieties.first_where(it => it.details.name == name) else panic("not listed")).id
}

pub fn Nursery.cross(self, breeder: TestClient, female: Str, male: Str) -> Text {
  breeder.send(Server.crosses.add(@variety(female), @variety(male)))
}

// `date` is a month and a day in 2027, such as "03-05".
pub fn at(row: Int, date: Str) -> Placement { Placement { row, date: on("2027-{date}") } }

// Has Mila plan a sowing, and returns its id.
pub fn Nursery.sow(self, variety: Str, row: Int, date: Str) -> Text {
  @mila.send(Server.sowings.add(@variety(variety), at(row, date), false))
}

pub fn Nursery.sowing(self, id: Str) -> Sowing { @plan().sowing(id) else panic("not listed") }

// A sowing as a screen would show it now.
pub fn Nursery.seen(self, id: Str) -> Seen<SowingFacts> { Seen.of(@sowing(id).facts()) }
pub fn Nursery.to_claim(self, id: Str) -> Seen<ClaimFacts> { Seen.of(@sowing(id).claim_facts()) }

// Enters a cross with each verdict, and returns Ana's two. The sowings flower on these days:
//
//   row 1  IR64     May 29 – Jun 4
//   row 2  N22      May 31 – Jun 6
//   row 3  Azucena  Jun 9–13
//   row 4  IR64     Jun 13–19
pub fn Nursery.fill(self) -> (Text, Text) {
  _ = (@sow("IR64", 1, "03-05"), @sow("N22", 2, "03-22"))
  _ = (@sow("Azucena", 3, "03-01"), @sow("IR64", 4, "03-20"))
  _ = @cross(@ben, "N22", "Azucena")
  (@cross(@ana, "IR64", "N22"), @cross(@ana, "Azucena", "IR64"))
}

// Ana wants IR64 × N22. Row 1 has IR64 planned for March 1, to flower from May 25 to 31, and row 2
// has N22, which flowers on those same days if it's sown on March 16. Returns the two sowings.
pub fn Nursery.pair_up(self, n22_date: Str = "03-16") -> (Text, Text) {
  _ = @cross(@ana, "IR64", "N22")
  (@sow("IR64", 1, "03-01"), @sow("N22", 2, n22_date))
}

// Has Mila mark a sowing as sown on the day that was planned.
pub fn Nursery.mark_sown(self, id: Str) {
  @mila.send(Server.sowings.mark_sown(@seen(id), @sowing(id).placement.date))
}

// Changes a variety, from a screen that's up to date.
pub fn Nursery.change(self, person: TestClient, name: Str, to: VarietyDetails) {
  variety = @plan().variety(@variety(name)) else panic("not listed")
  _ = person.send(Server.varieties.update(variety.id, Edit.of(variety.details, to)))
}

// How many milliseconds one of several racing calls waits before it's sent. A call takes about
// eight. A scene is too long to be run in many orders, but each generated input gets its own.
pub type Delay = Int where 0 <= it <= 8
