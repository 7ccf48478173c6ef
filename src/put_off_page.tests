// What a manager sees when she puts off a day, and what her press does.
import calls { Edit }
import test_tabs { BrowserTab, css }
import server/scenarios { day, move_clock, wait }
import ./account { signed_in }
import ./main { play }
import ./nursery {
  Nursery, at, dry_season, figures, first_two_on, in_dialog, list_has_changed, nursery, two_mondays,
}
import ./seasons
import ./sowings
import ./varieties

with scenarios, test_tabs

fn opened(farm: Nursery) -> BrowserTab {
  tab = farm.open(signed_in("mila"))
  tab.click("Put off a day")
  tab
}

const no_change = "No cross's standing would change, though its shared days might."

test "the preview follows the new date, and saves nothing" {
  play(() => {
    (farm, _) = two_mondays()
    (plan, tab) = (farm.plan(), opened(farm))
    expect in_dialog(tab, "option") == ["Mar 1", "Mar 15"]
    tab.type("Day to put off", "Mar 15")
    expect tab.value("New date") == "2027-03-22"
    expect in_dialog(tab, ".moving strong") == ["N22 in row 3", "IR64 in row 4"]
    tab.type("Day to put off", "Mar 1")
    expect tab.value("New date") == "2027-03-08"
    expect in_dialog(tab, ".moving strong") == ["IR64 in row 1", "Azucena in row 2"]
    expect in_dialog(tab, ".moving li > span")
      == ["Flowers May 25–31 becomes Jun 1–7", "Flowers Jun 9–13 becomes Jun 16–20"]
    expect in_dialog(tab, ".changes .cross") == ["IR64 × Azucena Ben", "IR64 × N22 Ana"]
    expect in_dialog(tab, ".changes .badge") == ["Safe", "Not covered", "Safe", "Not covered"]
    tab.type("New date", "2027-03-04")
    expect in_dialog(tab, ".changes .badge") == ["Safe", "At risk", "Safe", "At risk"]
    tab.type("New date", "2027-03-03")
    expect tab.is_visible(no_change)
    tab.click("Cancel")
    expect farm.plan() == plan and farm.moves().is_empty()
  })
}

test "one press moves the day that she chose, and she's told how many moved" {
  play(() => {
    (farm, _) = two_mondays()
    tab = opened(farm)
    tab.type("Day to put off", "Mar 15")
    tab.type("Day to put off", "Mar 1")
    tab.type("New date", "2027-03-03")
    tab.click("Put it off")
    expect tab.is_visible("Moved 2 sowings to Mar 3.") and tab.count(css("dialog")) == 0
    expect farm.rows() == first_two_on("Mar 3")
    expect tab.texts(css(".stats dd")) == ["0", "0", "2", "2 of 6"]
  })
}

test "a cross whose parents both move isn't among those that would change" {
  play(() => {
    (farm, _) = two_mondays()
    _ = farm.ana.send(Server.varieties.add(farm.id, figures("Dular", 84)))
    _ = (farm.sow("Dular", 5, "03-01"), farm.cross(farm.ana, "IR64", "Dular"))
    tab = opened(farm)
    expect in_dialog(tab, ".moving strong")
      == ["IR64 in row 1", "Azucena in row 2", "Dular in row 5"]
    expect in_dialog(tab, ".changes .cross") == ["IR64 × Azucena Ben", "IR64 × N22 Ana"]
    tab.click("Put it off")
    expect farm.standings() == ["Not covered", "Safe", "Not covered"]
  })
}

test "an overdue day can be put off to today, and not to a day that has passed" {
  play(() => {
    (farm, _) = two_mondays()
    move_clock(day * 2)
    tab = opened(farm)
    expect tab.value("New date") == "2027-03-08"
    expect in_dialog(tab, ".changes .overdue") == [
      "At present it counts on row 1, which was due on Mar 1, and row 2, which was due on Mar 1. "
        + "They aren't marked as sown.",
      "At present it counts on row 1, which was due on Mar 1. It isn't marked as sown.",
    ]
    tab.type("New date", "2027-03-02")
    expect in_dialog(tab, "p.muted") == ["Mar 2 has passed."]
      and in_dialog(tab, ".moving b").is_empty()
    tab.click("Put it off")
    expect tab.attribute("New date", "aria-invalid") == "true"
    expect farm.rows() == first_two_on("Mar 1")
    tab.type("New date", "2027-03-03")
    tab.click("Put it off")
    expect farm.rows() == first_two_on("Mar 3") and farm.standings() == ["Safe", "Safe"]
    expect tab.count(css(".overdue")) == 0
  })
}

test "the new date starts blank if no sowing weekday would do" {
  play(() => {
    (farm, _) = two_mondays()
    _ = farm.mila.send(farm.putting_off("03-15", "04-15"))
    tab = opened(farm)
    tab.type("Day to put off", "Apr 15")
    expect tab.value("New date") == ""
    expect in_dialog(tab, ".moving li > span") == ["Flowers Jun 24–30", "Flowers Jul 9–15"]
    tab.click("Put it off")
    expect tab.is_visible("Choose a new date to see what would change.")
    expect farm.moves().size == 2
  })
}

test "a breeder isn't offered it, and with no planned sowing a manager is told so instead" {
  play(() => {
    farm = nursery()
    nothing = "No sowing is planned, so there's nothing to put off."
    bare = Nursery { ..farm, id: farm.mila.send(Server.seasons.add(dry_season())) }
    expect bare.open(farm.mila).is_visible(nothing) and not bare.open(farm.ana).is_visible(nothing)
    id = farm.sow("IR64", 1, "03-01")
    expect not farm.open(farm.ana).is_visible("Put off a day")
    farm.mark_sown(id)
    tab = farm.open(farm.mila)
    expect tab.is_visible(nothing) and not tab.is_visible("Put off a day")
  })
}

test "a claimed sowing is shown as staying, and the preview has it stay" {
  play(() => {
    (farm, ids) = two_mondays()
    farm.hold(farm.ben, ids[1])
    tab = opened(farm)
    staying = "Azucena in row 2 stays on Mar 1. It can't be moved until it's released by Ben."
    expect in_dialog(tab, ".moving strong") == ["IR64 in row 1"]
    expect in_dialog(tab, ".staying") == [Text(staying)]
    expect in_dialog(tab, ".changes .cross") == ["IR64 × N22 Ana"]
    tab.click("Put it off")
    expect tab.is_visible("Moved 1 sowing to Mar 8.")
      and farm.standings() == ["Safe", "Not covered"]
    tab.click("Put off a day")
    expect in_dialog(tab, ".alert") == ["There's no sowing on Mar 1 that can be moved.", staying]
  })
}

test "a change to the list refuses one press, whether or not the dialog had drawn it" {
  play(() => {
    (farm, ids) = two_mondays()
    (admin, tab, is_drawn) = (signed_in("admin"), opened(farm), each(true, false))
    if not is_drawn {
      tab.set_network(:late_request(1s))
      tab.click("Put it off")
    }

    rows: List<Text> = match each("add", "remove", "move") {
      "add" => {
        _ = admin.send(Server.sowings.add(farm.variety("N22"), at(6, "03-01"), false))
        ["IR64 in row 1", "Azucena in row 2", "N22 in row 6"]
      }
      "remove" => {
        admin.send(Server.sowings.remove(farm.seen(ids[1])))
        ["IR64 in row 1"]
      }
      else => {
        _ = admin.send(Server.sowings.move(ids[1], Edit.of(at(2, "03-01"), at(5, "03-01"))))
        ["IR64 in row 1", "Azucena in row 5"]
      }
    }

    before = farm.rows()
    wait(5s)
    tab.set_network(:ok)
    if is_drawn { tab.click("Put it off") }
    expect tab.is_visible(list_has_changed) and farm.rows() == before
    expect in_dialog(tab, ".moving strong") == rows
    tab.click("Put it off")
    expect tab.is_visible("Moved {rows.size.with_noun("sowing", "sowings")} to Mar 8.")
  })
}

test "a change to another day doesn't stop her" {
  play(() => {
    (farm, ids) = two_mondays()
    (admin, tab) = (signed_in("admin"), opened(farm))
    _ = admin.send(Server.sowings.move(ids[2], Edit.of(at(3, "03-15"), at(3, "03-22"))))
    wait(5s)
    expect in_dialog(tab, ".changes .badge") == ["Safe", "Not covered", "At risk", "Safe"]
    tab.click("Put it off")
    expect tab.is_visible("Moved 2 sowings to Mar 8.")
  })
}

test "nor does a change to a day that she looked at, before she chose another" {
  play(() => {
    (farm, _) = two_mondays()
    tab = opened(farm)
    _ = farm.sow("N22", 6, "03-01")
    wait(5s)
    tab.type("Day to put off", "Mar 15")
    tab.click("Put it off")
    expect tab.is_visible("Moved 2 sowings to Mar 22.")
  })
}

test "if someone else puts off her day first, no press of hers moves it again" {
  play(() => {
    (farm, _) = two_mondays()
    tab = opened(farm)
    _ = signed_in("admin").send(farm.putting_off("03-01", "03-03"))
    wait(5s)
    expect in_dialog(tab, ".alert") == ["There's no sowing on Mar 1 that can be moved."]
    tab.click("Put it off")
    expect tab.is_visible(list_has_changed)
    tab.click("Put it off")
    expect tab.value("Day to put off") == "2027-03-01"
    expect farm.rows() == first_two_on("Mar 3") and farm.moves().size == 2
  })
}

test "if her reply is lost, each row moves once, and she's still told" {
  play(() => {
    (farm, _) = two_mondays()
    tab = opened(farm)
    tab.set_network(:lost_reply(1))
    tab.click("Put it off")
    expect test_tabs.becomes_true(1m, () => tab.is_visible("Moved 2 sowings to Mar 8."))
    expect farm.rows() == first_two_on("Mar 8") and farm.moves().size == 2
  })
}

test "a refusal reaches her even if she tries to leave while her press is on its way" {
  play(() => {
    (farm, _) = two_mondays()
    tab = opened(farm)
    tab.set_network(:late_request(1s))
    tab.click("Put it off")
    _ = farm.sow("N22", 6, "03-01")
    if each(true, false) { tab.click("Cancel") } else { tab.type("Day to put off", "Mar 15") }
    wait(3s)
    expect tab.has_text(css("body"), list_has_changed)
  })
}

test "on a phone, nothing in the dialog is cut off, even with the longest name" {
  play(() => {
    (farm, name) = (two_mondays().0, "W".repeat(40))
    _ = farm.ana.send(Server.varieties.add(farm.id, figures(name, 107)))
    _ = (farm.sow(name, 5, "03-01"), farm.cross(farm.ana, name, "Azucena"))
    farm.hold(farm.ben, farm.sow(name, 6, "03-01"))
    tab = opened(farm)
    tab.resize(390, 800)
    expect in_dialog(tab, ".changes .cross").has("{name} × Azucena Ana")
    expect not tab.overflows_horizontally(css("dialog, dialog li, dialog p"))
  })
}
