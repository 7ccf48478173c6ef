import json
import test_tabs { css }
import server/scenarios { anonymous }
import ../share/details { Weekdays }
import ./account { joined, signed_in }
import ./main { play }
import ./nursery { dry_season, nursery }

test "a breeder sees the seasons but can't set one up, and a visitor sees none"
    with test_tabs, scenarios {
  play(() => {
    id = signed_in("admin").send(Server.seasons.add(dry_season()))
    ana = joined("ana")
    expect ana.send(Server.seasons.list()).map(season => season.id) == [copy id]
    expect ana.send(Server.seasons.add(dry_season())) fails e and e.kind is :forbidden
    expect ana.send(Server.seasons.update(id, Edit.of(dry_season(), dry_season(rows: 9)))) fails e
      and e.kind is :forbidden
    expect anonymous().send(Server.seasons.list()) fails e and e.kind is :signed_out
    expect not ana.open_tab("/seasons").is_visible("New season")
  })
}

test "a season's last sowing day is at most 180 days after its first" with scenarios {
  play(() => {
    (last, status) = each(("2027-01-01", 200), ("2027-06-30", 200), ("2027-07-01", 400))
    body = json.fill(
      `{"details": {"name": "Long", "rows": 6, "first_sowing": "2027-01-01", "last_sowing": ?}}`,
      last,
    )
    expect signed_in("admin").post("/_calls/seasons/add", body).status() == status
  })
}

test "a manager sets up a season, and then gives it more rows" with scenarios, test_tabs {
  play(() => {
    tab = signed_in("admin").open_tab("/seasons")
    tab.click("New season")
    tab.type("Name", "2027 wet season")
    tab.type("Rows", "12")
    tab.type("First sowing day", "2027-06-10")
    tab.type("Last sowing day", "2027-06-01")
    tab.click("Save")
    expect tab.has_text(css("dialog"), "has to be on or after the first")
    tab.type("Last sowing day", "2027-07-20")
    tab.click("Save")
    expect tab.is_visible("Nothing is planned for this season yet")

    tab.visit("/seasons")
    tab.click("Edit 2027 wet season")
    tab.type("Rows", "16")
    tab.click("Save")
    expect tab.texts(css(".seasons small"))
      == ["Sowing Jun 10 – Jul 20, 2027, on any day · 16 rows · margin of 3 days"]
  })
}

test "a manager sets the weekdays, which everyone sees, and which alter no sowing"
    with scenarios, test_tabs {
  play(() => {
    farm = nursery()
    _ = farm.sow("N22", 1, "03-16")  // That's a Tuesday.
    sowings = farm.plan().sowings
    tab = farm.mila.open_tab("/seasons")
    tab.click("Edit 2027 dry season")
    for name in ["Monday", "Tuesday", "Wednesday", "Thursday", "Friday", "Saturday", "Sunday"] {
      tab.click(name)
    }

    tab.click("Save")
    expect tab.has_text(css("dialog"), "Choose at least one weekday.")
    expect farm.plan().season == dry_season()
    tab.click("Thursday")
    tab.click("Monday")
    tab.click("Save")

    summary = "Sowing Feb 20 – Apr 15, 2027, on Mondays and Thursdays · 6 rows · margin of 3 days"
    expect farm.ana.open_tab("/seasons").texts(css(".seasons small")) == [Text(summary)]
    expect farm.open(farm.ana, "/history").texts(css(".history p"))[0]
      == "Mila changed the season to 2027 dry season ({summary})."
    expect farm.plan().sowings == sowings
  })
}

test "the server refuses a season with no weekday, and gives all seven if it isn't told"
    with scenarios {
  play(() => {
    admin = signed_in("admin")
    start = `{"details": {"name": "Old", "rows": 6, "first_sowing": "2027-01-01", `
      + `"last_sowing": "2027-02-01"`
    no_day = `, "weekdays": {"monday": false, "tuesday": false, "wednesday": false, `
      + `"thursday": false, "friday": false, "saturday": false, "sunday": false}`
    expect admin.post("/_calls/seasons/add", start + no_day + "}}").status() == 400
    expect admin.post("/_calls/seasons/add", start + "}}").status() == 200
    expect admin.send(Server.seasons.list()).map(it => it.details.weekdays) == [Weekdays {}]
  })
}

test "on a phone, the hints in a season's form are whole" with scenarios, test_tabs {
  play(() => {
    tab = nursery().mila.open_tab("/seasons")
    tab.resize(390, 800)
    tab.click(each("New season", "Edit 2027 dry season"))
    hints = css("dialog .field small")
    expect tab.texts(hints)
      == ["Each row holds one sowing.", "A safe cross survives a parent being this early or late."]
    expect not tab.overflows_horizontally(hints) and not tab.overflows_horizontally(css("dialog"))
  })
}
