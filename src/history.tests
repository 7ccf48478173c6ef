import calls { Edit, Seen }
import test_tabs { css }
import server/scenarios { anonymous }
import ../share/samples { on }
import ./claims
import ./crosses
import ./main { play }
import ./nursery { at, dry_season, figures, nursery }
import ./requests
import ./seasons
import ./sowings
import ./varieties

with scenarios, test_tabs

test "the history says who did what in this season, and leaves out what changed nothing" {
  play(() => {
    farm = nursery()
    (mila, ana) = (farm.mila, farm.ana)
    _ = mila.send(Server.seasons.add(dry_season()))
    farm.change_season(dry_season(rows: 8))
    correction = Edit.of(figures("IR64", 85), figures("IR64", 88))
    _ = ana.send(Server.varieties.update(farm.variety("IR64"), correction))
    cross = farm.cross(ana, "IR64", "N22")
    (id, spare) = (farm.sow("IR64", 1, "03-05"), farm.sow("N22", 3, "03-09"))
    for _ in 0..2 { farm.hold(ana, id) }
    mila.send(Server.requests.ask(farm.seen(id), on("2027-03-01")))
    for _ in 0..2 { ana.send(Server.claims.release(id)) }
    _ = mila.send(Server.sowings.move(id, Edit.of(at(1, "03-05"), at(2, "03-01"))))
    mila.send(Server.sowings.mark_sown(farm.seen(id), on("2027-03-01")))
    farm.mark_lost(id)
    mila.send(Server.sowings.remove(farm.seen(spare)))
    ana.send(Server.crosses.set_made(cross, true))
    ana.send(Server.crosses.withdraw(cross))
    ana.send(Server.varieties.remove(farm.variety("Azucena"), Seen.of(figures("Azucena", 100, 5))))

    expect farm.open(farm.ben, "/history").texts(css(".history p")).reversed() == [
      "Mila set up 2027 dry season.",
      "Ana added IR64 (flowers after 85 days, for 7).",
      "Ana added Azucena (flowers after 100 days, for 5).",
      "Ben added N22 (flowers after 70 days, for 7).",
      "Mila changed the season to 2027 dry season (Sowing Feb 20 – Apr 15, 2027, on any day · 8 rows · margin of 3 days).",
      "Ana changed IR64 (flowers after 85 days, for 7) to IR64 (flowers after 88 days, for 7).",
      "Ana entered IR64 × N22.",
      "Mila planned IR64 in row 1 for Mar 5.",
      "Mila planned N22 in row 3 for Mar 9.",
      "Ana claimed IR64 in row 1.",
      "Mila asked to move IR64 in row 1 to Mar 1.",
      "Ana released IR64 in row 1.",
      "Mila moved IR64 in row 1 from Mar 5 to row 2 on Mar 1.",
      "Mila marked IR64 in row 2 as sown on Mar 1.",
      "Mila marked IR64 in row 2 as lost.",
      "Mila took out N22 in row 3.",
      "Ana marked IR64 × N22 as made.",
      "Ana withdrew IR64 × N22.",
      "Ana removed Azucena.",
    ]
    expect anonymous().send(Server.history.list(farm.id, none)) fails e and e.kind is :signed_out
  })
}

test "the history's second page starts where its first one ends" {
  play(() => {
    farm = nursery()
    for number in 1..=50 {
      _ = farm.ben.send(Server.varieties.add(farm.id, figures("L{number}", 80)))
    }

    tab = farm.open(farm.ana, "/history")
    expect tab.texts(css(".history p"))[49].starts_with("Ben added L1 ")
    tab.click("Older")
    expect tab.texts(css(".history strong")) == ["Ben", "Ana", "Ana", "Mila"]
  })
}
