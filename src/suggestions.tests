// The sowing that the plan suggests, and the one that each cross's own page does.
import test_tabs { BrowserTab, css }
import server/scenarios
import ../share/advice_model { DayInMarch, Parent, best_sowings, parents }
import ../share/calendar
import ../share/samples { on }
import ./crosses
import ./main { play }
import ./nursery { Nursery, at, figures, nursery }
import ./people { id_of }
import ./sowings
import ./varieties

with scenarios, test_tabs

// The suggested sowing, and what the card says of it.
fn advised(tab: BrowserTab) -> List<Text> { tab.texts(css(".advice p")) }

// Only row 3 is free. Ana wants IR64 × N22, and Ben wants that female with N22. Returns the plan's
// screen, and then the two crosses'.
fn one_row_left(bens_female: Str) -> (Nursery, List<Text>) {
  farm = nursery(rows: 3)
  ids = [farm.cross(farm.ana, "IR64", "N22"), farm.cross(farm.ben, bens_female, "N22")]
  _ = farm.sow("IR64", 1, "03-01")
  _ = farm.mila.send(Server.sowings.add(farm.variety("Azucena"), at(2, "02-21"), true))
  (farm, ["", "/crosses/{ids[0]}", "/crosses/{ids[1]}"])
}

test "a cross's page spends the last row so that it covers another breeder's cross too" {
  play(() => {
    (farm, screens) = one_row_left("Azucena")
    tab = farm.open(farm.mila, screens[each(0, 1, 2)])
    expect advised(tab) == ["N22 on Mar 17", "Helps 2 crosses."]
    expect tab.texts(css(".advice .cross")) == ["Azucena × N22 Ben", "IR64 × N22 Ana"]
    expect tab.texts(css(".advice .badge")) == ["Not covered", "At risk", "Not covered", "Safe"]
    tab.click("Plan this sowing…")
    tab.click("Add to the plan")
    expect farm.open(farm.ben).texts(css(".cross-list .badge")) == ["At risk", "Safe"]
  })
}

test "a cross's page counts the same cross of another breeder's" {
  play(() => {
    (farm, screens) = one_row_left("IR64")
    for screen in screens {
      expect advised(farm.open(farm.ana, screen)) == ["N22 on Mar 16", "Helps 2 crosses."]
    }
  })
}

test "a cross's page says when the plan has a sowing that helps more, and speaks for itself" {
  play(() => {
    farm = nursery()
    _ = farm.ben.send(Server.varieties.add(farm.id, figures("Dular", 84)))
    _ = (farm.cross(farm.ben, "Azucena", "Dular"), farm.cross(farm.ben, "Dular", "Azucena"))
    _ = (farm.sow("IR64", 1, "03-01"), farm.sow("Azucena", 2, "03-01"))
    tab = farm.open(farm.mila, "/crosses/{farm.cross(farm.ana, "IR64", "N22")}")
    expect advised(tab) == [
      "N22 on Mar 16",
      "Helps 1 cross.",
      "The plan suggests a sowing that helps more: Dular on Mar 15, which helps 2 crosses.",
    ]
    expect tab.texts(css(".advice h2")) == ["Best extra sowing for this cross"]
    expect advised(farm.open(farm.mila)) == ["Dular on Mar 15", "Helps 2 crosses."]

    tab.click("Plan this sowing…")
    tab.click("Add to the plan")
    expect advised(tab) == ["This cross needs no more sowings."]
    tab.click("Plan")
    expect advised(tab) == ["Dular on Mar 15", "Helps 2 crosses."]
    expect tab.texts(css(".advice h2")) == ["Best extra sowing"]
  })
}

test "if no one sowing would help a cross, its page speaks of that cross alone" {
  play(() => {
    farm = nursery()
    _ = farm.cross(farm.ben, "Azucena", "IR64")
    tab = farm.open(farm.ana, "/crosses/{farm.cross(farm.ana, "IR64", "N22")}")
    expect advised(tab) == [
      "IR64 on Mar 1",
      "No one sowing would cover this cross yet. Start with this, and its other parent can be sown to meet it.",
    ]

    // N22 would have to go in on April 30 to meet this, but Azucena still could on March 31.
    _ = farm.sow("IR64", 1, "04-15")
    tab.reload()
    expect advised(tab)
      == ["No one sowing on the days that are left would cover this cross, or make it safe."]
    expect advised(farm.open(farm.ana)) == ["Azucena on Mar 31", "Helps 1 cross."]
  })
}

test "the card says when there's no cross, who can add a sowing, and when none is needed" {
  play(() => {
    farm = nursery()
    _ = farm.sow("IR64", 1, "03-01")
    tab = farm.open(farm.ana)
    expect advised(tab) == ["There are no crosses to help yet."]
    tab.type("What if", "IR64")
    expect tab.texts(css(".outcomes")) == ["No cross is waiting for this variety."]
    tab.type("What if", "a parent…")
    expect tab.count(css(".outcomes")) == 0 and tab.is_disabled("Days late")

    id = farm.cross(farm.ana, "IR64", "N22")
    for screen in ["", "/crosses/{id}"] {
      page = farm.open(farm.ana, screen)
      expect advised(page) == ["N22 on Mar 16", "Helps 1 cross."]
      expect page.count(css(".advice button")) == 0
      expect page.is_visible("The nursery manager can add this to the plan.")
    }

    farm.ana.send(Server.crosses.set_made(id, true))
    expect advised(farm.open(farm.ana)) == ["No more sowings are needed."]
    expect advised(farm.open(farm.ana, "/crosses/{id}")) == ["This cross needs no more sowings."]
  })
}

test "the cross of a breeder who has left still counts" {
  play(() => {
    farm = nursery()
    _ = (farm.cross(farm.ana, "IR64", "N22"), farm.cross(farm.ben, "IR64", "N22"))
    _ = farm.sow("IR64", 1, "03-01")
    farm.mila.send(Server.people.set_disabled(id_of(farm.mila, "ben"), true))
    expect advised(farm.open(farm.mila)) == ["N22 on Mar 16", "Helps 2 crosses."]
  })
}

// ## Generated plans, against the slow model in share/advice_model.tests

// A sowing of the model's, whose days count from February 28, as in "N22 on Mar 16".
fn sowing_name(parent: Int, day: Int) -> Text {
  date = calendar.date_of(on("2027-02-28").day_number() + day)
  "{parents[parent].0} on {calendar.short(date)}"
}

// `best` is what the card should suggest, followed by its other choices.
fn expect_card(tab: BrowserTab, best: [(Int, Int, Int)]) {
  helps = best.map(it => Text("Helps {it.2.with_noun("cross", "crosses")}"))
  (parent, day, helped) = best.first() else {
    expect not tab.has_text(css(".advice"), "Helps")
    return
  }

  expect advised(tab)[..2] == [sowing_name(parent, day), "{helps[0]}."]
  expect tab.count(css(".advice .cross")) == helped
  if best.size > 1 { tab.click("Other choices") }
  expect tab.texts(css(".runners-up span")) == best[1..].map(it => sowing_name(it.0, it.1))
  expect tab.texts(css(".runners-up small")) == helps[1..]
}

test "each screen suggests the best sowing for the season, of those that help what it shows" (
  pairs: [(Parent, Parent); 4],
  planned: [(Parent, DayInMarch); 3],
) {
  set_time_limit(5m)
  crosses = Set.of(pairs.filter(((female, male)) => female != male)).into_list()
  sowings = planned.map(((parent, day)) => (Int(parent), Int(day)))
  play(() => {
    farm = nursery()
    farm.change(farm.ana, "Azucena", figures("Azucena", 100))
    _ = farm.ben.send(Server.varieties.add(farm.id, figures("Dular", 80)))
    ids = List.filled_by(crosses.size, i => {
      breeder = if i % 2 == 0 { copy farm.ana } else { copy farm.ben }
      farm.cross(breeder, parents[crosses[i].0].0, parents[crosses[i].1].0)
    })

    for i, (parent, day) in sowings {
      _ = farm.sow(parents[parent].0, i + 1, "03-{day.zero_pad(2)}")
    }

    tab = farm.open(farm.ana)
    overall = best_sowings(crosses, crosses, sowings)
    expect_card(tab, overall)
    for i, cross in crosses {
      tab.visit("/seasons/{farm.id}/crosses/{ids[i]}")
      own = best_sowings(crosses, [cross], sowings)
      expect_card(tab, own)
      is_outdone = own.first() is some(best) and overall[0].2 > best.2
      expect tab.has_text(css(".advice"), "helps more") == is_outdone
    }
  })
}
