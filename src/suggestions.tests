// The sowing that the plan suggests, and the one that each cross's own page does.
import test_tabs { BrowserTab, css }
import server/scenarios
import ./main { play }
import ./nursery { Nursery, at, figures, nursery }
import ./sowings
import ./varieties

with scenarios, test_tabs

// The suggested sowing, and what the card says of it.
fn advised(tab: BrowserTab) -> List<Text> { tab.texts(css(".advice p")) }

// Only row 3 is free. Ana wants IR64 × N22, and Ben wants that female with N22. Returns the plan's
// screen, and then the two crosses'.
fn one_row_left(bens_female: Str) -> (Nursery, List<Text>) {
  farm = nursery(rows: 3)
  ids = [farm.cross(farm.ana, "IR64", "N22"), farm.cross(farm.ben, bens_female, "N22")]
  _ = farm.sow("IR64", 1, "03-01")
  _ = farm.mila.send(Server.sowings.add(farm.variety("Azucena"), at(2, "02-21"), true))
  (farm, ["", "/crosses/{ids[0]}", "/crosses/{ids[1]}"])
}

test "a cross's page spends the last row so that it covers another breeder's cross too" {
  play(() => {
    (farm, screens) = one_row_left("Azucena")
    tab = farm.open(farm.mila, screens[each(0, 1, 2)])
    expect advised(tab) == ["N22 on Mar 17", "Helps 2 crosses."]
    expect tab.texts(css(".advice .cross")) == ["Azucena × N22 Ben", "IR64 × N22 Ana"]
    expect tab.texts(css(".advice .badge")) == ["Not covered", "At risk", "Not covered", "Safe"]
    tab.click("Plan this sowing…")
    tab.click("Add to the plan")
    expect farm.open(farm.ben).texts(css(".cross-list .badge")) == ["At risk", "Safe"]
  })
}

test "a cross's page counts the same cross of another breeder's" {
  play(() => {
    (farm, screens) = one_row_left("IR64")
    for screen in screens {
      expect advised(farm.open(farm.ana, screen)) == ["N22 on Mar 16", "Helps 2 crosses."]
    }
  })
}

test "a cross's page says when the plan has a sowing that helps more, and speaks for itself" {
  play(() => {
    farm = nursery()
    _ = farm.ben.send(Server.varieties.add(farm.id, figures("Dular", 84)))
    _ = (farm.cross(farm.ben, "Azucena", "Dular"), farm.cross(farm.ben, "Dular", "Azucena"))
    _ = (farm.sow("IR64", 1, "03-01"), farm.sow("Azucena", 2, "03-01"))
    tab = farm.open(farm.mila, "/crosses/{farm.cross(farm.ana, "IR64", "N22")}")
    expect advised(tab) == [
      "N22 on Mar 16",
      "Helps 1 cross.",
      "The plan suggests a sowing that helps more: Dular on Mar 15, which helps 2 crosses.",
    ]
    expect tab.texts(css(".advice h2")) == ["Best extra sowing for this cross"]
    expect advised(farm.open(farm.mila)) == ["Dular on Mar 15", "Helps 2 crosses."]

    tab.click("Plan this sowing…")
    tab.click("Add to the plan")
    expect advised(tab) == ["This cross needs no more sowings."]
    tab.click("Plan")
    expect advised(tab) == ["Dular on Mar 15", "Helps 2 crosses."]
    expect tab.texts(css(".advice h2")) == ["Best extra sowing"]
  })
}
