import calls { Edit, ExportCall, Seen }
import server/access_test { Customer }
import server/scenarios { TestClient, anonymous }
import server/two_worlds
import ../share/plan { Plan }
import ../share/proposal { NewSowing }
import ./account { joined, signed_in }
import ./claims
import ./crosses
import ./main { play }
import ./notes
import ./nursery { at, dry_season, figures, nursery }
import ./people { invited }
import ./plans
import ./proposals
import ./requests
import ./seasons
import ./sowings
import ./varieties

// This fails if a user can see or change what's another's, or use what's only for staff. It finds
// each export by itself. What the whole nursery is meant to share is listed here.
test "each route keeps users apart" with scenarios {
  set_time_limit(5m)
  access_test.run(play, set_up_users, [
    :shared("/_calls/account/join"),
    :shared("/_calls/reset/*"),
    :shared("/_calls/seasons/list"),
    :shared("/_calls/plans/*"),
    :shared("/_calls/history/list"),
    :shared("/_calls/claims/*"),
    :shared("/_calls/crosses/add"),
    :shared("/_calls/varieties/add"),
    :shared_reply("/_calls/varieties/*"),  // A refusal names the variety and who entered it.
  ])
}

test "a visitor can't join, and sees nothing of the plan" with scenarios {
  play(() => {
    (farm, visitor) = (nursery(), anonymous())
    joining = Server.account.join("Eve", "eve@example.com", "a-password", none)
    expect visitor.send(joining) fails e and e.message == "You need an invitation to join."
    expect visitor.send(Server.plans.get(farm.id)) fails e and e.kind is :signed_out
    expect visitor.send(Server.plans.current_season()) fails e and e.kind is :signed_out
  })
}

// The first test lets a `:shared` route send anything. This one plays a scene twice, changing only
// a secret, and fails if any route then sends an outsider something different.
test "only staff can tell what a member's email address is" with scenarios {
  set_time_limit(5m)
  two_worlds.run(play, worlds => {
    (admin, (bo, _)) = (signed_in("admin"), invited("bo"))
    season_id = admin.send(Server.seasons.add(dry_season()))
    variety_id = bo.send(Server.varieties.add(season_id, figures("IR64", 85)))
    _ = admin.send(Server.sowings.add(variety_id, at(1, "03-05"), false))
    _ = worlds.secretly_either(
      owner: admin,
      outsiders: [bo, anonymous()],
      () => admin.post_call(Server.people.invite("Ann", "ann@example.com", :breeder)),
      () => admin.post_call(Server.people.invite("Ann", "amy@example.com", :breeder)),
    )

    // The test can't make up these calls by itself.
    plan = bo.send(Server.plans.get(season_id))
    bo.send(Server.claims.add(Seen.of(plan.sowings[0].claim_facts())))
    (seen, date) = (Seen.of(plan.sowings[0].facts()), at(1, "03-01").date)
    _ = (bo.post_call(accepting_one(plan)), bo.post_call(Server.requests.ask(seen, date)))
    _ = (bo.post_call(Server.sowings.remove(seen)), bo.post_call(Server.sowings.mark_lost(seen)))
    _ = bo.post_call(Server.sowings.mark_sown(seen, date))
  })
}

test "nobody else can tell whether a breeder has written a note" with scenarios {
  set_time_limit(5m)
  two_worlds.run(play, worlds => {
    (farm, admin) = (nursery(), signed_in("admin"))
    id = farm.cross(farm.ana, "IR64", "N22")
    (to_sow, to_remove) = (farm.sow("IR64", 1, "03-01"), farm.sow("N22", 3, "03-01"))
    _ = worlds.secretly(
      owner: farm.ana,
      outsiders: [copy farm.ben, copy admin, anonymous()],
      () => farm.ana.post_call(Server.notes.save(id, Edit.of("", "Heat tolerance"))),
    )

    // The test can't make up these calls by itself.
    n22 = figures("N22", 70)
    for outsider in [copy farm.ben, admin] {
      _ = outsider.send(Server.varieties.update(farm.variety("N22"), Edit.of(n22, n22)))
      _ = outsider.post_call(accepting_one(farm.plan()))
      _ = outsider.post_call(farm.putting_off("03-01", "03-08"))
      today = farm.plan().today
      _ = outsider.post_call(Server.requests.ask(farm.seen(to_sow), today))
      _ = outsider.post_call(Server.sowings.mark_sown(farm.seen(to_sow), today))
      _ = outsider.post_call(Server.sowings.mark_lost(farm.seen(to_sow)))
      _ = outsider.post_call(Server.sowings.remove(farm.seen(to_remove)))
    }
  })
}

fn accepting_one(plan: Plan) -> ExportCall<List<Text>> {
  sowing = NewSowing { variety_id: plan.varieties[0].id, placement: at(2, "03-08") }
  Server.proposals.accept(proposal.basis(plan), [sowing])
}

// List what a lower role may use after `except`, so that a route that's added later is refused too.
const only_for_admins = """
  /_calls/people/* except /_calls/people/list /_calls/people/invite /_calls/people/withdraw
  /_calls/people/set_disabled
  """

// This is called for each of two users, on one server. If the test can't make an export work, it
// prints a line to add here, and a release waits for that.
fn set_up_users(name: Str) -> Customer {
  (user, signed_out, admin) = (joined(name), joined("old-{name}"), signed_in("admin"))
  expect signed_out.post("/_calls/sign_out", "").status() == 204
  ((clerk, _), (leaver, leaver_id)) =
    (invited("clerk-{name}", :manager), invited("left-{name}", :manager))
  use_the_nursery(user, admin, name)
  Customer {
    people: [user],
    staff: [copy admin, copy clerk],  // They may see every user's data.
    staff_only: [
      "/_calls/people/*", "/_calls/seasons/add", "/_calls/seasons/update", "/_calls/sowings/*",
      "/_calls/requests/*", "/_calls/proposals/*", "/_calls/sowing_days/*",
      "/_calls/varieties/copy_all",
    ],
    refused: [(signed_out, "/_calls/account/my_name"), (clerk, only_for_admins)],
    leavers: [(leaver, admin.new_call(Server.people.set_disabled(leaver_id, true)))],
  }
}

// Gives the test a working request to copy, for each export that it can't make one up for.
fn use_the_nursery(breeder: TestClient, manager: TestClient, name: Str) {
  season_id = manager.send(Server.seasons.add(dry_season()))
  (early, late, spare) = (figures("{name} A", 70), figures("{name} B", 90), figures("{name} C", 80))
  early_id = breeder.send(Server.varieties.add(season_id, early))
  late_id = breeder.send(Server.varieties.add(season_id, late))
  spare_id = breeder.send(Server.varieties.add(season_id, spare))
  _ = breeder.send(Server.varieties.update(early_id, Edit.of(early, figures("{name} A", 71))))
  breeder.send(Server.varieties.remove(spare_id, Seen.of(spare)))
  cross_id = breeder.send(Server.crosses.add(early_id, late_id))
  _ = breeder.send(Server.notes.save(cross_id, Edit.of("", "{name}'s aim")))
  _ = manager.send(Server.sowings.add(early_id, at(1, "03-05"), false))
}
