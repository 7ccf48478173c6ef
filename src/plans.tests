import test_tabs { BrowserTab, css }
import server/scenarios { day }
import ../share/calendar { on }
import ../share/details { SeasonDetails }
import ./account { signed_in }
import ./main { play }
import ./nursery { nursery }
import ./seasons { dry_season }

with scenarios, test_tabs

fn style_of(tab: BrowserTab, selector: Str) -> Text {
  tab.attribute(css(selector), "style") else ""
}

test "the plan counts the crosses by standing, and draws each sowing on its days" {
  play(() => {
    farm = nursery()
    _ = farm.fill()
    _ = farm.cross(farm.ben, "IR64", "N22")
    tab = farm.open(farm.ben)
    expect tab.texts(css(".stats dt")) == ["Not covered", "At risk", "Safe", "Free rows"]
    expect tab.texts(css(".stats dd")) == ["1", "1", "2", "2 of 6"]
    expect tab.texts(css(".lane .place")) == ["Row 3", "Row 1", "Row 4", "Row 2"]
    expect tab.texts(css(".lane .dates"))
      == ["Jun 9–13", "May 29 – Jun 4", "Jun 13–19", "May 31 – Jun 6"]

    // The axis has 42 days from May 17, so June 9 is 23 days along, and five days are 11.9%.
    expect tab.texts(css(".monday")) == ["May 17", "May 24", "May 31", "Jun 7", "Jun 14", "Jun 21"]
    expect style_of(tab, "[aria-label=Azucena] .bar") == "left: 54.76%; width: 11.9%;"
    expect style_of(tab, "[aria-label=Azucena] .whiskers") == "left: 47.61%; width: 26.19%;"
  })
}

test "choosing a cross draws its parents, and shades the days that they share" {
  play(() => {
    farm = nursery()
    _ = farm.fill()
    tab = farm.open(farm.ana)
    tab.click("Only mine")
    expect tab.texts(css(".cross-list strong")) == ["Azucena × IR64", "IR64 × N22"]
    tab.click("Draw IR64 × N22, for Ana")
    expect tab.texts(css(".timeline strong")) == ["IR64", "N22"]

    // That's the five days from May 31.
    expect style_of(tab, ".marked") == "left: 33.33%; width: 11.9%;"
  })
}

test "the app opens on the season that's under way, until its last flowers are over" {
  play(() => {
    expect signed_in("admin").open_tab("/").address() == "/seasons"
    farm = nursery()
    (first_sowing, last_sowing) = (on("2027-06-10"), on("2027-07-20"))
    wet = SeasonDetails { ..dry_season(), name: "Wet", first_sowing, last_sowing }
    wet_id = farm.mila.send(Server.seasons.add(wet))
    _ = farm.sow("N22", 1, "03-01")  // This flowers from May 10 to 16.
    scenarios.move_clock(day * 76)
    expect signed_in("ana").open_tab("/").address() == "/seasons/{farm.id}"
    scenarios.move_clock(day)
    tab = signed_in("ana").open_tab("/")
    expect tab.address() == "/seasons/{wet_id}"
    expect tab.is_visible("Nothing is planned for this season yet")
  })
}
