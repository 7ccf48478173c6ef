import test_tabs
import server/scenarios { stored_rows }
import ./account { signed_in }
import ./crosses
import ./main { play }
import ./nursery { nursery }

with scenarios, test_tabs

test "a note is for its breeder alone, and goes when the cross is withdrawn" {
  play(() => {
    farm = nursery()
    id = farm.cross(farm.ana, "IR64", "N22")
    tab = farm.open(farm.ana, "/crosses/{id}")
    tab.type("Private note", "Heat tolerance")
    tab.click("Save note")
    tab.reload()
    expect tab.value("Private note") == "Heat tolerance"

    expect not farm.open(farm.mila, "/crosses/{id}").is_visible("Save note")
    for other in [copy farm.ben, copy farm.mila, signed_in("admin")] {
      expect other.send(Server.notes.text_of(id)) == ""
      expect other.send(Server.notes.save(id, Edit.of("", "Mine"))) fails e and e.kind is :forbidden
    }

    expect stored_rows("notes").size == 1
    farm.ana.send(Server.crosses.withdraw(id))
    expect stored_rows("notes").is_empty()
  })
}
