// README.md's example, step by step. Change the two together.
import test_tabs { css, open_tab }
import server/scenarios { move_clock }
import ../share/calendar
import ../share/samples { on }
import ./account { sign_in_by_form }
import ./main { play }

with scenarios, test_tabs

// These take in a year's end and a leap day, and each side of midnight in the Philippines.
const hours_later = [0, 8, 24 * 305 + 12, 24 * 364]

test "the README's example runs as shown, on any day and wherever its reader is" {
  play(() => {
    hours = hours_later[each(0..hours_later.size)]
    move_clock(1h * hours)

    // Scenes start at 09:00 UTC, and a reader is from 12 hours behind that to 14 ahead.
    today = on("2027-03-01").day_number() + (9 + hours + each(-12, 14)).floor_div(24)
    (tomorrow, for_n22) = (calendar.date_of(today + 1), calendar.date_of(today + 16))
    tab = open_tab("/")
    sign_in_by_form(tab, "admin", "a-password")

    tab.click("New season")
    tab.type("Name", "Trial")
    tab.type("First sowing day", "{tomorrow}")
    tab.type("Last sowing day", "{calendar.date_of(today + 1 + 28)}")
    tab.type("Rows", "6")
    tab.click("Save")

    tab.click("Varieties")
    for (name, days) in [("IR64", "85"), ("N22", "70")] {
      tab.click("Add a variety")
      tab.type("Name", name)
      tab.type("Days to flowering", days)
      tab.click("Save")
    }

    tab.click("Crosses")
    tab.click("Add a cross")
    tab.type("Female parent", "IR64")
    tab.type("Male parent", "N22")
    tab.click("Add")
    expect tab.texts(css("td .badge")) == ["Not covered"]

    tab.click("Plan")
    for (name, date) in [("IR64", tomorrow), ("N22", for_n22)] {
      expect tab.texts(css(".headline")) == [Text("{name} on {calendar.short(date)}")]
      tab.click("Plan this sowing…")
      tab.click("Add to the plan")
    }

    expect tab.texts(css(".cross-list .badge")) == ["Safe"]
    expect tab.texts(css(".cross-list small")) == ["Admin · Survives 6 days either way"]

    tab.click("Rows")
    tab.click("Row 1, IR64")
    tab.click("Claim row 1")
    expect tab.is_visible("It can't be moved until it's released by Admin.")
  })
}
