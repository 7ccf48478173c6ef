// A dialog that's opened from a list stays open, whatever others do to the list.
import calls { Edit, Seen }
import test_tabs { css }
import server/scenarios { wait }
import ../share/details { SeasonDetails }
import ../share/samples { on }
import ./main { play }
import ./nursery { Nursery, dry_season, figures, in_dialog, nursery }
import ./seasons
import ./sowings
import ./varieties

with scenarios, test_tabs

// Adds Line 01 to Line 57, which come after Azucena and IR64, and makes 60 varieties. So Line 23 is
// the last on the table's first page.
fn with_60_varieties() -> Nursery {
  farm = nursery()
  for i in 1..=57 {
    _ = farm.ben.send(Server.varieties.add(farm.id, figures("Line {i.zero_pad(2)}", 80)))
  }

  farm
}

fn Nursery.taking(self, days: Int) -> List<Text> {
  varieties = @plan().varieties.filter(it => it.details.days_to_flowering == days)
  varieties.map(it => copy it.details.name)
}

test "Edit variety stays open when a new variety pushes its own onto the next page" {
  play(() => {
    farm = with_60_varieties()
    tab = farm.open(farm.mila, "/varieties")
    expect tab.texts(css("td strong")).last() == "Line 23"
    tab.click("Edit Line 23")
    tab.type("Days to flowering", "91")
    _ = farm.ben.send(Server.varieties.add(farm.id, figures("Aaa", 80)))
    wait(5s)
    expect tab.texts(css("td strong")).last() == "Line 22"
    expect tab.count(css("dialog")) == 1 and tab.value("Days to flowering") == "91"
    tab.click("Save")
    expect farm.taking(91) == ["Line 23"] and tab.count(css("dialog")) == 0
  })
}

// Each of these is done by Ben, and moves the variety that Mila has open up or down the table.
type Shuffle = add_first | remove_earlier | rename_to_first | rename_to_last
type Line = Int where 21 <= it <= 26

fn Nursery.shuffle(self, how: Shuffle, step: Int) {
  (earlier, later): (Text, Text) = ("Line 0{step + 1}", "Line 5{step}")
  match how {
    :add_first => {
      _ = @ben.send(Server.varieties.add(@id, figures("Aaa {step}", 80)))
    }
    :remove_earlier =>
      @ben.send(Server.varieties.remove(@variety(earlier), Seen.of(figures(earlier, 80))))
    :rename_to_first => @change(@ben, later, figures("Abb {step}", 80))
    :rename_to_last => @change(@ben, earlier, figures("Zzz {step}", 80))
  }
}

test "a variety's dialogs outlast any change to the others, and act on the one that was opened" (
  line: Line,
  shuffles: [Shuffle; 3],
  is_removing: Bool,
) {
  set_time_limit(5m)
  play(() => {
    farm = with_60_varieties()
    name: Text = "Line {line}"
    tab = farm.open(farm.mila, "/varieties")
    if line > 23 { tab.click("Next page") }
    tab.click(if is_removing { "Remove {name}" } else { "Edit {name}" })
    if not is_removing { tab.type("Days to flowering", "91") }
    for step, how in shuffles {
      farm.shuffle(how, step)
      wait(5s)
      expect tab.count(css("dialog")) == 1
    }

    others = farm.plan().varieties.filter(it => it.details.name != name)
    tab.click(if is_removing { "Remove" } else { "Save" })
    expect farm.plan().varieties.filter(it => it.details.days_to_flowering != 91) == others
    expect farm.taking(91) == if is_removing { [] } else { [name] }
  })
}

test "Remove is refused once if the variety has changed, before the question or under it" {
  play(() => {
    farm = nursery()
    (tab, is_asking) = (farm.open(farm.ben, "/varieties"), each(true, false))
    if is_asking { tab.click("Remove N22") }
    farm.change(farm.mila, "N22", figures("N22", 91))
    wait(5s)
    if not is_asking { tab.click("Remove N22") }
    tab.click("Remove")
    expect tab.has_text(css("body"), "has changed since") and farm.taking(91) == ["N22"]
    tab.click("Remove N22")
    tab.click("Cancel")
    expect farm.taking(91) == ["N22"]
    tab.click("Remove N22")
    tab.click("Remove")
    expect farm.taking(91).is_empty()
  })
}

test "Edit season stays open when its season moves up or down the list" {
  play(() => {
    farm = nursery()
    (wet, is_moving_down) = (SeasonDetails { ..dry_season(), name: "Wet" }, each(true, false))
    dates = [on("2027-02-10"), on("2027-03-01")]
    was = SeasonDetails { ..wet, first_sowing: dates[Int(not is_moving_down)] }
    id = farm.mila.send(Server.seasons.add(was))
    tab = farm.mila.open_tab("/seasons")
    tab.click("Edit 2027 dry season")
    tab.type("Name", "Dry")
    now = SeasonDetails { ..wet, first_sowing: dates[Int(is_moving_down)] }
    _ = farm.mila.send(Server.seasons.update(id, Edit.of(was, now)))
    wait(5s)
    expect tab.count(css("dialog:modal")) == 1 and tab.value("Name") == "Dry"
    expect tab.bounding_box(css("dialog")).width > 0.0  // This makes the scene run in Chromium.
    tab.click("Save")
    expect farm.plan().season.name == "Dry"
  })
}

test "a sowing's panel stays open when someone else removes it, on each screen that has one" {
  play(() => {
    farm = nursery()
    (id, _) = farm.pair_up()
    (screen, row): (Text, Text) = each(
      ("", "Row 1, IR64, flowers May 25–31"),
      ("/crosses/{farm.plan().crosses[0].id}", "Row 1, IR64, flowers May 25–31"),
      ("/rows", "Row 1, IR64"),
    )
    tab = farm.open(farm.ben, screen)
    tab.click(row)
    farm.mila.send(Server.sowings.remove(farm.seen(id)))
    wait(5s)
    expect in_dialog(tab, "p") == ["This sowing has been taken out of the plan."]
    expect tab.count(css("dialog button")) == 1
    tab.click("Close")
    expect tab.count(css("dialog")) == 0
  })
}

test "a removal that's answered late doesn't close the form that she has opened since" {
  play(() => {
    farm = nursery()
    _ = farm.sow("IR64", 1, "03-01")
    tab = farm.open(farm.mila, "/rows")
    tab.click("Row 1, IR64")
    tab.click("Remove")
    tab.set_network(:late_request(3s))
    tab.click("Take it out")
    tab.click("Close")
    tab.click("Plan a sowing in row 2")
    expect farm.rows() == ["1 IR64 Mar 1"]
    wait(10s)
    expect farm.rows().is_empty() and in_dialog(tab, "h2") == ["Plan a sowing"]
  })
}
