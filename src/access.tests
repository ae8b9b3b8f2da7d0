import calls { Seen }
import server/access_test { Customer }
import server/request_search
import server/scenarios { TestClient, anonymous, wait }
import server/two_worlds
import ../share/ranking { Seat }
import ./cast {
  Dispute, add_panelist, change_address, complaint_about, five, invited, joined, noon_on_march,
  signed_in,
}
import ./complaints
import ./main { play }
import ./people
import ./handling { Juncture }
import ./offers
import ./panel
import ./lists
import ./warnings

// This fails if a user can see or change what's another's, or use what's only for staff. It finds
// each export by itself.
test "each route keeps users apart" with scenarios {
  set_time_limit(5m)
  access_test.run(play, set_up_users, [
    :shared("/_calls/account/join"),
    :shared("/_calls/reset/*"),
  ])
}

// This sends generated requests, moves the clock and restarts the server, looking for a 500.
test "no request breaks a rule or panics" (seed: request_search.Seed) with scenarios {
  set_time_limit(10m)
  request_search.run(play, seed, set_up_users)
}

// The first test lets a `:shared` route send anything. This one plays a scene twice, changing only
// a secret, and fails if any route then sends an outsider something different. privacy.tests
// does the same for the lists.
test "only staff can tell what a member's email address is" with scenarios {
  set_time_limit(5m)
  two_worlds.run(play, worlds => {
    (admin, (bo, _)) = (signed_in("admin"), invited("bo"))
    _ = worlds.secretly_either(
      owner: admin,
      outsiders: [bo, anonymous()],
      () => admin.post_call(Server.people.invite("Ann", "ann@example.com", :party)),
      () => admin.post_call(Server.people.invite("Ann", "amy@example.com", :party)),
    )
  })
}

// List what a lower role may use after `except`, so that a route that's added later is refused too.
const only_for_admins = """
  /_calls/people/* except /_calls/people/list /_calls/people/invite /_calls/people/withdraw
  /_calls/people/set_disabled
  """

// This is called for each of two users, on one server. If the test can't make an export work, it
// prints a line to add here, and a release waits for that.
fn set_up_users(name: Str) -> Customer {
  (user, signed_out, admin) = (joined(name), joined("old-{name}"), signed_in("admin"))
  expect signed_out.post("/_calls/sign_out", "").status() == 204
  ((clerk, _), (leaver, leaver_id)) =
    (invited("clerk-{name}", :officer), invited("left-{name}", :officer))
  holder = joined("holder-{name}")
  panelists = five[2..].map(panelist => joined("{panelist.lower_ascii()}-{name}"))
  take_through_a_case(name, user, holder, clerk, panelists)
  Customer {
    people: [user, holder] + panelists,
    staff: [copy admin, copy clerk],  // They may see every user's data.
    staff_only: [
      "/_calls/people/*", "/_calls/handling/*", "/_calls/offers/*", "/_calls/appointments/*",
      "/_calls/roster/*", "/_calls/docket/desk", "/_calls/warnings/disabled_panelists",
    ],
    refused: [(signed_out, "/_calls/account/me"), (clerk, only_for_admins)],
    leavers: [(leaver, admin.new_call(Server.people.set_disabled(leaver_id, true)))],
  }
}

// Both lists are in, and name the five in the order of the offer.
fn ranked_case(
  name: Str,
  domain: Str,
  owner: TestClient,
  holder: TestClient,
  clerk: TestClient,
  panelist_ids: [Text],
) -> Dispute {
  id = owner.send(Server.complaints.file(complaint_about(domain)))
  clerk.send(Server.handling.take_case(id, Seen.of(none)))
  address = "holder-{name}@example.com"
  clerk.send(Server.handling.serve(id, Seen.of(none), "holder-{name}", address, noon_on_march(13)))
  for client in [copy clerk, copy owner] { _ = client.send(Server.warnings.list(id)) }
  holder.send(Server.complaints.respond(id, "The name {name} is mine."))
  clerk.send(Server.offers.make(id, panelist_ids, noon_on_march(14)))
  clerk.send(Server.offers.extend(id, noon_on_march(15)))
  for side in [copy owner, copy holder] {
    side.send(Server.lists.send(id, Seen.of(lists.Ballot { round: 1, sent: none }), [
      0, 1, 2, 3, 4,
    ]))
  }

  case = Dispute { id, cora: owner, hal: holder, olive: clerk }
  owner.send(case.adding_exhibit("A letter to {name}"))
  for call in [case.recording_conflict(0), case.confirming(1), case.recording_withdrawal(1)] {
    clerk.send(call)
  }

  case
}

fn appoint(case: Dispute, seat: Seat, panelist: TestClient) {
  case.olive.send(case.asking(seat))
  panelist.send(case.accepting())
  case.olive.send(case.confirming(seat))
  _ = panelist.send(Server.panel.get(case.id))
}

// Sends each route one request that works, for the test to copy. `panelists` are the last three of
// the five, and the first two have no address.
fn take_through_a_case(
  name: Str,
  owner: TestClient,
  holder: TestClient,
  clerk: TestClient,
  panelists: [TestClient],
) {
  panelist_ids = five.map(panelist => {
    email: Text? = if five[2..].has(panelist) { "{panelist}-{name}@example.com" } else { none }
    add_panelist(clerk, "{panelist} {name}", email)
  })

  change_address(clerk, "Amara {name}", none)
  _ = clerk.send(Server.warnings.disabled_panelists())
  case = ranked_case(name, "{name}.example", owner, holder, clerk, panelist_ids)
  clerk.send(case.asking(2))
  panelists[0].send(case.declining())
  clerk.send(case.asking(3))
  wait(72h)
  clerk.send(case.recording_no_answer(3))
  appoint(case, 4, panelists[2])
  clerk.send(case.postponing(noon_on_march(30), seat: 4))

  decided = ranked_case(name, "{name}.shop", owner, holder, clerk, panelist_ids)
  appoint(decided, 2, panelists[0])
  panelists[0].send(Server.panel.withdraw(decided.id, "I know {name}."))
  appoint(decided, 3, panelists[1])
  panelists[1].send(Server.panel.decide(decided.id, :denied, "The name isn't {name}'s."))

  // The first case stays open, for the others to try to change.
  other_id = owner.send(Server.complaints.file(complaint_about("{name}.test")))
  clerk.send(Server.handling.take_case(other_id, Seen.of(none)))
  unserved = Juncture { stage: :filed, round: none, appointed: none }
  clerk.send(Server.handling.close(other_id, Seen.of(unserved), :settled, "Settled by {name}."))
}
