// Each sowing's flowering dates can be read on the timeline. These scenes run in Chromium.
import calls { Edit }
import test_tabs { BoundingBox, BrowserTab, css }
import server/scenarios
import ../share/details { Margin, SeasonDetails }
import ./main { play }
import ./nursery { Nursery, figures, nursery }
import ./seasons { dry_season }

with scenarios, test_tabs

fn Nursery.set_margin(self, margin: Margin) {
  changed = SeasonDetails { ..dry_season(), margin }
  _ = @mila.send(Server.seasons.update(@id, Edit.of(dry_season(), changed)))
}

// Half a pixel is allowed for rounding.
fn spans(outer: BoundingBox, inner: BoundingBox) -> Bool {
  outer.x - 0.5 <= inner.x and inner.x + inner.width <= outer.x + outer.width + 0.5
}

// The row's dates are inside all that holds them, so nothing cuts them off or has to be scrolled,
// and they're clear of its bar.
fn expect_readable(tab: BrowserTab, row: Int, dates: Str) {
  lane: Text = ".lane[aria-label^='Row {row},']"
  expect tab.texts(css("{lane} .dates")) == [Text(dates)]
  box = tab.bounding_box(css("{lane} .dates"))
  holders = tab.bounding_boxes(css(".scroller, {lane}, {lane} :has(.dates)"))
  expect holders.all(it => spans(it, box))
  expect not tab.overflows_horizontally(css("{lane} .dates"))
  expect not box.overlaps(tab.bounding_box(css("{lane} .bar")))
}

test "dates that run into a second month are whole, on a phone and with the widest margin" {
  set_time_limit(2m)
  play(() => {
    farm = nursery()
    id = farm.cross(farm.ana, "IR64", "N22")
    _ = (farm.sow("IR64", 1, "03-07"), farm.sow("N22", 2, "03-22"))
    farm.set_margin(each(3, 7))
    (length, dates) = each((7, "May 31 – Jun 6"), (30, "May 31 – Jun 29"))
    farm.change(farm.ana, "IR64", figures("IR64", 85, flowering_days: length))
    for screen in ["", "/crosses/{id}"] {
      tab = farm.open(farm.ana, screen)
      for width in [390, 1280] {
        tab.resize(width, 800)
        expect_readable(tab, 1, dates)
        expect_readable(tab, 2, "May 31 – Jun 6")
      }
    }
  })
}
