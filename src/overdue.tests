// What people are told about a sowing that should have gone in, but isn't marked as sown.
import test_tabs { css }
import server/scenarios { TestClient, day, move_clock }
import ./claims
import ./crosses
import ./main { play }
import ./nursery { Nursery, nursery }

with scenarios, test_tabs

// The first cross's standing and any warning, which have to be the same on the plan, in the list of
// crosses and on its own page.
fn shown_to(farm: Nursery, person: TestClient) -> List<Text> {
  tab = farm.open(person)
  shown = tab.texts(css(".cross-list :is(.badge, .overdue)"))
  tab.visit("/seasons/{farm.id}/crosses")
  expect tab.texts(css("td :is(.badge, .overdue)")) == shown
  tab.visit("/seasons/{farm.id}/crosses/{farm.plan().crosses[0].id}")
  expect tab.texts(css(".facts :is(.badge, .overdue)")) == shown
  shown
}

fn reminders(farm: Nursery, person: TestClient) -> List<Text> {
  farm.open(person).texts(css(".agenda span"))
}

const on_row_1 = "Counts on row 1, which was due on Mar 1. It isn't marked as sown."

test "everyone is warned of a cross that counts on an overdue row, until it's marked as sown" {
  play(() => {
    farm = nursery()
    (id, _) = farm.pair_up()
    farm.ben.send(Server.claims.add(farm.seen(id)))
    person = each(copy farm.ana, copy farm.ben, copy farm.mila)
    expect shown_to(farm, person) == ["Safe"]
    move_clock(day * 11)
    expect shown_to(farm, person) == ["Safe", on_row_1]
    farm.mark_sown(id)
    expect shown_to(farm, person) == ["Safe"]
  })
}

test "an overdue row's claimants get the manager's reminder" {
  play(() => {
    farm = nursery()
    (id, _) = farm.pair_up()
    for person in [copy farm.ben, copy farm.mila] { person.send(Server.claims.add(farm.seen(id))) }
    expect reminders(farm, farm.ben).is_empty()
    move_clock(day * 11)
    for person in [copy farm.ben, copy farm.mila] {
      expect reminders(farm, person)
        == ["IR64 in row 1 was due on Mar 1, and isn't marked as sown."]
    }

    expect reminders(farm, farm.ana).is_empty()
    farm.mark_sown(id)
    expect reminders(farm, farm.ben).is_empty() and reminders(farm, farm.mila).is_empty()
  })
}

test "there's a warning only if the cross would be worse off without the overdue row" {
  play(() => {
    farm = nursery()
    _ = farm.pair_up()
    (date, is_warned) = each(("03-02", false), ("03-06", true))
    spare = farm.sow("IR64", 3, date)
    move_clock(day * 11)
    farm.mark_sown(spare)
    expect shown_to(farm, farm.ana) == if is_warned { ["Safe", on_row_1] } else { ["Safe"] }
  })
}
