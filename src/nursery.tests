// What scenes share: the nurseries that they begin with, and the steps that several of them take.
// They start on March 1, 2027.
import calls { Edit, ExportCall, Seen }
import test_tabs { BrowserTab, css }
import server/scenarios { TestClient }
import ../share/calendar
import ../share/coverage
import ../share/details { Margin, Placement, SeasonDetails, VarietyDetails }
import ../share/plan { Plan, Sowing, SowingFacts }
import ../share/put_off
import ../share/samples { on, only_on }
import ./claims
import ./crosses
import ./history { Entry }
import ./people { invited }
import ./plans
import ./seasons
import ./sowing_days
import ./sowings
import ./varieties

// Mila is the manager, and Ana and Ben are breeders. `id` is the season's.
pub data Nursery { id: Text, mila: TestClient, ana: TestClient, ben: TestClient }

// ## Where scenes begin

// March 1 is nine days into this season.
pub fn dry_season(rows: Int = 6) -> SeasonDetails {
  (first_sowing, last_sowing) = (on("2027-02-20"), on("2027-04-15"))
  SeasonDetails { name: "2027 dry season", rows, first_sowing, last_sowing }
}

// Ana has entered IR64 and Azucena, and Ben has entered N22.
pub fn nursery(rows: Int = 6) -> Nursery {
  mila = invited("Mila", :manager).0
  id = mila.send(Server.seasons.add(dry_season(rows)))
  made = Nursery { id, mila, ana: invited("Ana").0, ben: invited("Ben").0 }
  _ = made.ana.send(Server.varieties.add(id, figures("IR64", 85)))
  _ = made.ana.send(Server.varieties.add(id, figures("Azucena", 100, flowering_days: 5)))
  _ = made.ben.send(Server.varieties.add(id, figures("N22", 70)))
  made
}

// The same, in a season that's only sown on Mondays.
pub fn monday_nursery(margin: Margin = 3) -> Nursery {
  made = nursery()
  made.change_season(SeasonDetails { ..dry_season(), margin, weekdays: only_on([1]) })
  made
}

// Ana wants IR64 × N22, and row 1 has IR64 planned for March 1. Returns the cross and the sowing
// too.
pub fn half_planned(margin: Int = 3) -> (Nursery, Text, Text) {
  farm = monday_nursery(margin)
  (copy farm, farm.cross(farm.ana, "IR64", "N22"), farm.sow("IR64", 1, "03-01"))
}

// Ana wants IR64 × N22, and Ben wants IR64 × Azucena. Both are safe. Returns the sowings' ids too,
// in the order of their rows.
pub fn two_mondays() -> (Nursery, List<Text>) {
  farm = monday_nursery()
  _ = (farm.cross(farm.ana, "IR64", "N22"), farm.cross(farm.ben, "IR64", "Azucena"))
  ids: List<Text> = [
    farm.sow("IR64", 1, "03-01"),
    farm.sow("Azucena", 2, "03-01"),
    farm.sow("N22", 3, "03-15"),
    farm.sow("IR64", 4, "03-15"),
  ]
  (farm, ids)
}

// The rows of that nursery, with the first two on that date.
pub fn first_two_on(date: Str) -> List<Text> {
  ["1 IR64 {date}", "2 Azucena {date}", "3 N22 Mar 15", "4 IR64 Mar 15"]
}

// Enters a cross with each verdict, and returns Ana's two. The sowings flower on these days:
//
//   row 1  IR64     May 29 – Jun 4
//   row 2  N22      May 31 – Jun 6
//   row 3  Azucena  Jun 9–13
//   row 4  IR64     Jun 13–19
pub fn Nursery.fill(self) -> (Text, Text) {
  _ = (@sow("IR64", 1, "03-05"), @sow("N22", 2, "03-22"))
  _ = (@sow("Azucena", 3, "03-01"), @sow("IR64", 4, "03-20"))
  _ = @cross(@ben, "N22", "Azucena")
  (@cross(@ana, "IR64", "N22"), @cross(@ana, "Azucena", "IR64"))
}

// Ana wants IR64 × N22. Row 1 has IR64 planned for March 1, to flower from May 25 to 31, and row 2
// has N22, which flowers on those same days if it's sown on March 16. Returns the two sowings.
pub fn Nursery.pair_up(self, n22_date: Str = "03-16") -> (Text, Text) {
  _ = @cross(@ana, "IR64", "N22")
  (@sow("IR64", 1, "03-01"), @sow("N22", 2, n22_date))
}

// ## What people do

pub fn figures(name: Str, days_to_flowering: Int, flowering_days: Int = 7) -> VarietyDetails {
  VarietyDetails { name, days_to_flowering, flowering_days }
}

// `date` is a month and a day in 2027, such as "03-05".
pub fn at(row: Int, date: Str) -> Placement { Placement { row, date: on("2027-{date}") } }

// Has Mila change the season, from a screen that's up to date.
pub fn Nursery.change_season(self, to: SeasonDetails) {
  _ = @mila.send(Server.seasons.update(@id, Edit.of(@plan().season, to)))
}

// Changes a variety, from a screen that's up to date.
pub fn Nursery.change(self, person: TestClient, name: Str, to: VarietyDetails) {
  variety = @plan().variety(@variety(name)) else panic("not listed")
  _ = person.send(Server.varieties.update(variety.id, Edit.of(variety.details, to)))
}

pub fn Nursery.cross(self, breeder: TestClient, female: Str, male: Str) -> Text {
  breeder.send(Server.crosses.add(@variety(female), @variety(male)))
}

// Has Mila plan a sowing, and returns its id.
pub fn Nursery.sow(self, variety: Str, row: Int, date: Str) -> Text {
  @mila.send(Server.sowings.add(@variety(variety), at(row, date), false))
}

// Has Mila mark a sowing as sown on the day that was planned.
pub fn Nursery.mark_sown(self, id: Str) {
  @mila.send(Server.sowings.mark_sown(@seen(id), @sowing(id).placement.date))
}

pub fn Nursery.mark_lost(self, id: Str) { @mila.send(Server.sowings.mark_lost(@seen(id))) }

// Has that person claim a sowing, from a screen that's up to date.
pub fn Nursery.hold(self, person: TestClient, id: Str) { person.send(@claiming(id)) }

// The call that would do that, for a scene that sends it later.
pub fn Nursery.claiming(self, id: Str) -> ExportCall<()> {
  Server.claims.add(Seen.of(@sowing(id).claim_facts()))
}

// The call from a dialog that's up to date. Each date is a month and a day.
pub fn Nursery.putting_off(self, from: Str, to: Str) -> ExportCall<Int> {
  (day, date) = (on("2027-{from}"), on("2027-{to}"))
  Server.sowing_days.put_off(@id, day, Seen.of(put_off.listed(@plan(), day)), date)
}

// Its refusal, once March 1's sowings aren't as they were listed.
pub const list_has_changed = "The sowings to move from Mar 1 have changed since they were listed, "
  + "so nothing was moved. Check the list before you try again."

// ## What they then see

pub fn Nursery.open(self, person: TestClient, screen: Str = "") -> BrowserTab {
  person.open_tab("/seasons/{@id}{screen}")
}

// The text of each of the open dialog's elements that fits the selector.
pub fn in_dialog(tab: BrowserTab, selector: Str) -> List<Text> {
  tab.texts(css("dialog {selector}"))
}

pub fn Nursery.plan(self) -> Plan { @mila.send(Server.plans.get(@id)) }

pub fn Nursery.variety(self, name: Str) -> Text {
  copy (@plan().varieties.first_where(it => it.details.name == name) else panic("not listed")).id
}

pub fn Nursery.sowing(self, id: Str) -> Sowing { @plan().sowing(id) else panic("not listed") }

// A sowing as a screen would show it now.
pub fn Nursery.seen(self, id: Str) -> Seen<SowingFacts> { Seen.of(@sowing(id).facts()) }

// The living sowings, by row.
pub fn Nursery.rows(self) -> List<Text> {
  @plan().sowings.sorted_by(it => it.placement.row).map(it => {
    "{it.placement.row} {it.variety_name} {calendar.short(it.placement.date)}"
  })
}

pub fn Nursery.standings(self) -> List<Text> {
  coverage.standings(@plan()).map(it => Text(it.label))
}

// The history's first page, with the newest line first.
pub fn Nursery.history(self) -> List<Entry> { @mila.send(Server.history.list(@id, none)).entries }

// Its lines about moves, with the oldest first.
pub fn Nursery.moves(self) -> List<Text> {
  lines = @history().reversed()
  lines.filter(it => it.text.starts_with("moved ")).map(it => "{it.person} {it.text}")
}

// ## Generated scenes and races

pub type Person = ana | ben | mila

pub fn Nursery.client(self, person: Person) -> TestClient {
  match person {
    :ana => @ana
    :ben => @ben
    :mila => @mila
  }
}

// How many milliseconds one of several racing calls waits before it's sent. A call takes about
// eight. A scene is too long to be run in many orders, but each generated input gets its own.
pub type Delay = Int where 0 <= it <= 8

// Each order in which three racing calls could take effect.
pub const orders = [[0, 1, 2], [0, 2, 1], [1, 0, 2], [1, 2, 0], [2, 0, 1], [2, 1, 0]]
