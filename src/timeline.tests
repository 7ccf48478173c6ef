// Each sowing's flowering dates can be read on the timeline. These scenes run in Chromium.
import test_tabs { BoundingBox, BrowserTab, css }
import server/scenarios
import ../share/details { SeasonDetails }
import ../share/flowering { Period }
import ./main { play }
import ./nursery { dry_season, figures, nursery }

with scenarios, test_tabs

// Half a pixel is allowed for rounding.
fn spans(outer: BoundingBox, inner: BoundingBox) -> Bool {
  outer.x - 0.5 <= inner.x and inner.x + inner.width <= outer.x + outer.width + 0.5
}

// The row's dates are inside all that holds them, so nothing cuts them off or has to be scrolled,
// and they're clear of its bar.
fn expect_readable(tab: BrowserTab, row: Int, dates: Str) {
  lane: Text = ".lane[aria-label^='Row {row},']"
  expect tab.texts(css("{lane} .dates")) == [Text(dates)]
  box = tab.bounding_box(css("{lane} .dates"))
  holders = tab.bounding_boxes(css(".scroller, {lane}, {lane} :has(.dates)"))
  expect holders.all(it => spans(it, box))
  expect not tab.overflows_horizontally(css("{lane} .dates"))
  expect not box.overlaps(tab.bounding_box(css("{lane} .bar")))
}

test "dates that run into a second month are whole, on a phone and with the widest margin" {
  set_time_limit(2m)
  play(() => {
    farm = nursery()
    id = farm.cross(farm.ana, "IR64", "N22")
    _ = (farm.sow("IR64", 1, "03-07"), farm.sow("N22", 2, "03-22"))
    farm.change_season(SeasonDetails { ..dry_season(), margin: each(3, 7) })
    (length, dates) = each((7, "May 31 – Jun 6"), (30, "May 31 – Jun 29"))
    farm.change(farm.ana, "IR64", figures("IR64", 85, flowering_days: length))
    for screen in ["", "/crosses/{id}"] {
      tab = farm.open(farm.ana, screen)
      for width in [390, 1280] {
        tab.resize(width, 800)
        expect_readable(tab, 1, dates)
        expect_readable(tab, 2, "May 31 – Jun 6")
      }
    }
  })
}

// A phone, and each side of the widths at which the layout changes.
const widths = [390, 639, 640, 768, 1151, 1152]

// Chromium is too slow for 200 generated plans, so this tries every margin with each of a few.
test "every sowing's dates are whole, at any margin, width, range and slip" {
  set_time_limit(5m)
  play(() => {
    farm = nursery()
    farm.change_season(SeasonDetails { ..dry_season(), margin: each(1..=7) })
    (length, date, slip) = each((1, "03-03", 0), (7, "03-31", 7), (30, "03-07", -7))
    farm.change(farm.ana, "IR64", figures("IR64", 85, flowering_days: length))
    id = farm.cross(farm.ana, "IR64", "N22")
    (ir64, n22) = (farm.sow("IR64", 1, date), farm.sow("N22", 2, "03-01"))
    for person in [copy farm.ana, copy farm.ben, copy farm.mila] { farm.hold(person, ir64) }

    periods = [farm.sowing(ir64).flowering, farm.sowing(n22).flowering]
    tab = farm.open(farm.ana, "/crosses/{id}")
    expect_at_each_width(tab, periods)
    tab.click("Plan")
    if slip >= 0 { tab.click("From sowing") }
    tab.type("What if", "IR64")
    tab.type("Days late", "{slip}")
    expect_at_each_width(tab, [periods[0].shifted(slip), periods[1]])
  })
}

// `periods` are those of rows 1 and 2.
fn expect_at_each_width(tab: BrowserTab, periods: [Period]) {
  for width in widths {
    tab.resize(width, 800)
    for i, period in periods { expect_readable(tab, i + 1, period.dates()) }
  }
}
