// A dialog that's opened from a list stays open, whatever others do to the list.
import test_tabs { BrowserTab, css }
import server/scenarios { wait }
import ./main { play }
import ./nursery { Nursery, figures, nursery }
import ./varieties

with scenarios, test_tabs

// Adds Line 01 to Line 57, which come after Azucena and IR64, and makes 60 varieties. So Line 23 is
// the last on the table's first page.
fn with_60_varieties() -> Nursery {
  farm = nursery()
  for i in 1..=57 {
    _ = farm.ben.send(Server.varieties.add(farm.id, figures("Line {i.zero_pad(2)}", 80)))
  }

  farm
}

fn Nursery.taking(self, days: Int) -> List<Text> {
  varieties = @plan().varieties.filter(it => it.details.days_to_flowering == days)
  varieties.map(it => copy it.details.name)
}

test "Edit variety stays open when a new variety pushes its own onto the next page" {
  play(() => {
    farm = with_60_varieties()
    tab = farm.open(farm.mila, "/varieties")
    expect tab.texts(css("td strong")).last() == "Line 23"
    tab.click("Edit Line 23")
    tab.type("Days to flowering", "91")
    _ = farm.ben.send(Server.varieties.add(farm.id, figures("Aaa", 80)))
    wait(5s)
    expect tab.texts(css("td strong")).last() == "Line 22"
    expect tab.count(css("dialog")) == 1 and tab.value("Days to flowering") == "91"
    tab.click("Save")
    expect farm.taking(91) == ["Line 23"] and tab.count(css("dialog")) == 0
  })
}
