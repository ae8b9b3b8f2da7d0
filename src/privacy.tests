// These play a scene twice, changing only a secret, and fail if any route then sends an outsider
// something different. So they cover the mutations and the refusals too, which the proofs don't.
import server/scenarios { TestClient, anonymous }
import server/two_worlds
import ../share/ranking { all_seats }
import ./account { signed_in }
import ./cast { Dispute, noon_on_march, offered, officer, ranked }
import ./main { play }
import ./offers
import ./people { id_of }

with scenarios

// A refusal that depended on the seat would give away whom the lists name.
fn try_to_decide(case: Dispute, outsider: TestClient) {
  for seat in all_seats {
    for call in [case.confirming(seat), case.passing_over(seat), case.withdrawing(seat)] {
      _ = outsider.post_call(call)
    }
  }

  _ = outsider.post_call(case.closing(:denied))
  _ = outsider.post_call(Server.offers.extend(case.id, noon_on_march(9)))
}

test "while the lists are open, nobody else can tell what's in one" {
  set_time_limit(5m)
  two_worlds.run(play, worlds => {
    (case, omar) = (offered(), officer("omar"))
    (one, another) = (case.listing(case.hal, [0, 1, 2]), case.listing(case.hal, [4, 3, 2, 1]))
    _ = worlds.secretly_either(
      owner: case.hal,
      outsiders: [copy case.cora, copy case.olive, copy omar, anonymous()],
      () => case.hal.post_call(one),
      () => case.hal.post_call(another),
    )
    for outsider in [copy case.cora, copy case.olive, omar] { try_to_decide(case, outsider) }
  })
}

test "after an appointment, a side still can't tell how the other ranked the rest" {
  set_time_limit(5m)
  two_worlds.run(play, worlds => {
    case = offered()
    (one, another) = (case.listing(case.cora, [2, 0, 1]), case.listing(case.cora, [2, 4, 3, 1]))
    _ = worlds.secretly_either(
      owner: case.cora,
      outsiders: [copy case.hal],
      () => case.cora.post_call(one),
      () => case.cora.post_call(another),
    )
    case.hal.send(case.listing(case.hal, [2, 1, 0, 3, 4]))
    case.olive.send(case.confirming(2))
  })
}

test "the sides can't tell that someone has been passed over" {
  set_time_limit(5m)
  two_worlds.run(play, worlds => {
    case = ranked()
    _ = worlds.secretly(
      owner: case.olive,
      outsiders: [copy case.cora, copy case.hal],
      () => case.olive.post_call(case.passing_over(2)),
    )
    for side in [copy case.cora, copy case.hal] {
      _ = side.post_call(case.listing(side, [0, 1, 2]))
      try_to_decide(case, side)
    }
  })
}

test "a holder who is made an admin still can't read the complainant's list" {
  play(() => {
    (case, admin) = (ranked(), signed_in("admin"))
    admin.send(Server.people.set_role(id_of(admin, "hal"), :admin))
    seen = case.seen_by(case.hal)
    expect seen.place is :holder and seen.tally is none and seen.offer?.own_list == [1, 2, 4, 3]
    expect case.give_to(case.hal) fails e and e.kind is :forbidden
    expect case.hal.send(case.confirming(2)) fails e and e.kind is :forbidden
  })
}

test "an officer loses the lists with the case, or with the role" {
  play(() => {
    (case, admin, omar) = (ranked(), signed_in("admin"), officer("omar"))
    case.give_to(omar)
    expect case.seen_by(case.olive).tally is none and case.seen_by(omar).tally is not none
    admin.send(Server.people.set_role(id_of(admin, "omar"), :party))
    expect case.seen_by(omar) fails e and e.kind is :not_found
  })
}
