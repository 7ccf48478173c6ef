// What a claimant is told when someone else changes the days of a claimed row's variety.
import test_tabs { css }
import server/scenarios { TestClient, kill, start }
import ./claims
import ./main { play }
import ./nursery { Nursery, figures, nursery }

with scenarios, test_tabs

fn told(farm: Nursery, person: TestClient) -> List<Text> {
  farm.open(person).texts(css(".agenda .notice span"))
}

// Ben and Mila claim row 1, and Mila changes its IR64 from 85 days to 90. Returns that sowing too.
fn corrected() -> (Nursery, Text) {
  farm = nursery()
  (id, _) = farm.pair_up()
  farm.hold(farm.ben, id)
  farm.hold(farm.mila, id)
  farm.change(farm.mila, "IR64", figures("IR64", 90))
  (farm, id)
}

test "a claimant has one notice, with the first dates and the latest, until he dismisses it" {
  play(() => {
    (farm, id) = corrected()
    expect told(farm, farm.ben)
      == ["IR64 in row 1 was to flower on May 25–31, and now will on May 30 – Jun 5."]
    expect told(farm, farm.mila).is_empty() and told(farm, farm.ana).is_empty()
    farm.change(farm.mila, "IR64", figures("IR64", 88))
    kill()
    start([])
    expect told(farm, farm.ben)
      == ["IR64 in row 1 was to flower on May 25–31, and now will on May 28 – Jun 3."]
    farm.open(farm.ben).click("Dismiss the notice for row 1")
    expect told(farm, farm.ben).is_empty() and farm.sowing(id).claimant_names() == ["Ben", "Mila"]
  })
}

test "a notice goes when the dates are back, or the row is released or lost" {
  play(() => {
    (farm, id) = corrected()
    expect told(farm, farm.ben).size == 1
    match each("changed back", "released", "lost") {
      "changed back" => farm.change(farm.mila, "IR64", figures("IR64", 85))
      "released" => {
        farm.ben.send(Server.claims.release(id))
        farm.hold(farm.ben, id)
      }
      else => {
        farm.mark_sown(id)
        expect told(farm, farm.ben).size == 1
        farm.mark_lost(id)
      }
    }

    expect told(farm, farm.ben).is_empty()
  })
}

test "a claimant can't dismiss dates that he hasn't seen" {
  play(() => {
    (farm, _) = corrected()
    tab = farm.open(farm.ben)
    tab.hide()
    farm.change(farm.mila, "IR64", figures("IR64", 90, flowering_days: 3))
    tab.show()
    tab.click("Dismiss the notice for row 1")
    expect tab.has_text(css("body"), "has changed since")
    expect tab.texts(css(".notice span"))
      == ["IR64 in row 1 was to flower on May 25–31, and now will on May 30 – Jun 1."]
    tab.click("Dismiss the notice for row 1")
    expect tab.count(css(".notice")) == 0
  })
}

test "a respelling gives no notice, and nor does one's own change" {
  play(() => {
    farm = nursery()
    (id, _) = farm.pair_up()
    (claimant, to) =
      each((copy farm.ben, figures("IR 64", 85)), (copy farm.ana, figures("Swarna", 130)))
    farm.hold(claimant, id)
    farm.change(farm.ana, "IR64", to)
    expect told(farm, claimant).is_empty()
  })
}
