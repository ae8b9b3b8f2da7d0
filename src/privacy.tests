// These play a scene twice, changing only a secret, and fail if any route then sends an outsider
// something different. So they cover the mutations and the refusals too, which the proofs don't.
import extra/data_table { Query }
import server/scenarios { Reply, TestClient, anonymous, checkpoint, wait }
import server/two_worlds
import ../share/ranking { all_seats, Ranking, Seat }
import ./cast {
  Dispute, add_panelist, complaint_about, give_role, joined, new_five, news_for, noon_on_march,
  offered, officer, ranked,
}
import ./complaints
import ./main { play }
import ./offers
import ./roster
import ./docket { Shelf }
import ./cases
import ./panel
import ./warnings

with scenarios

// A refusal that depended on the seat would give away whom the lists name.
fn try_to_decide(case: Dispute, outsider: TestClient, round: Int = 1) {
  for seat in all_seats {
    for call in [
      case.asking(seat, round),
      case.recording_no_answer(seat),
      case.confirming(seat, round),
      case.recording_conflict(seat, round),
      case.recording_withdrawal(seat, round),
    ] {
      _ = outsider.post_call(call)
    }
  }

  for call in [case.accepting(), case.declining(), case.deciding(:denied)] {
    _ = outsider.post_call(call)
  }

  _ = outsider.post_call(case.adding_exhibit("A letter"))
  _ = outsider.post_call(case.postponing(noon_on_march(30)))
  _ = outsider.post_call(case.closing(:denied))
  _ = outsider.post_call(Server.offers.extend(case.id, noon_on_march(9)))
}

test "while the lists are open, nobody else can tell what's in one" {
  set_time_limit(10m)
  two_worlds.run(play, worlds => {
    (case, omar) = (offered(), officer("omar"))
    (one, another) = (case.listing(case.hal, [0, 1, 2]), case.listing(case.hal, [4, 3, 2, 1]))
    _ = worlds.secretly_either(
      owner: case.hal,
      outsiders: [copy case.cora, copy case.olive, copy omar, anonymous()],
      () => case.hal.post_call(one),
      () => case.hal.post_call(another),
    )
    for outsider in [copy case.cora, copy case.olive, omar] { try_to_decide(case, outsider) }
  })
}

test "after an appointment, a side still can't tell how the other ranked the rest" {
  set_time_limit(5m)
  two_worlds.run(play, worlds => {
    case = offered()
    (one, another) = (case.listing(case.cora, [2, 0, 1]), case.listing(case.cora, [2, 4, 3, 1]))
    _ = worlds.secretly_either(
      owner: case.cora,
      outsiders: [copy case.hal],
      () => case.cora.post_call(one),
      () => case.cora.post_call(another),
    )
    case.hal.send(case.listing(case.hal, [2, 1, 0, 3, 4]))
    case.olive.send(case.confirming(2))
  })
}

// The officer records conflicts until the lists name this seat, or nobody.
fn record_conflicts_until(case: Dispute, wanted: Seat?, round: Int = 1) {
  while case.named() is some(seat) and seat != wanted {
    case.olive.send(case.recording_conflict(seat, round))
  }
}

// Every route is tried once a scene is over. This looks at the stages on the way there.
fn pry(case: Dispute, outsiders: [TestClient], round: Int = 1) {
  for outsider in outsiders {
    _ = case.seen_by(outsider)
    _ = outsider.send(Server.docket.mine())
    _ = outsider.post_call(Server.docket.desk(:open, Query {}))
    try_to_decide(case, outsider, round)
  }
}

// After Chen, one list names Amara and Ben, and the other names Ben, Dara and Elif. So the officer
// rules out different people, at different times, for the same two to be appointed.
test "withdrawals, a second five and the close of the case give away nothing about a list" {
  set_time_limit(20m)
  two_worlds.run(play, worlds => {
    case = offered()
    outsiders = [copy case.hal, officer("omar")]
    new_ids = new_five.map(name => add_panelist(case.olive, name))
    (one, another) = (case.listing(case.cora, [2, 0, 1]), case.listing(case.cora, [2, 4, 3, 1]))
    _ = worlds.secretly_either(
      owner: case.cora,
      outsiders: outsiders,
      () => case.cora.post_call(one),
      () => case.cora.post_call(another),
    )
    case.hal.send(case.listing(case.hal, [2, 1, 0, 3, 4]))
    _ = case.seen_by(case.cora)
    wait(10s)
    since = checkpoint()

    for seat in [2, 1] {
      record_conflicts_until(case, seat)
      case.olive.send(case.confirming(seat))
      case.olive.send(case.recording_withdrawal(seat))
      pry(case, outsiders)
    }

    record_conflicts_until(case, none)
    pry(case, outsiders)
    case.olive.send(case.offering(new_ids))
    pry(case, outsiders, round: 2)

    for side in [copy case.cora, copy case.hal] { side.send(case.listing(side, [3, 1, 0])) }
    case.olive.send(case.confirming(3, round: 2))
    case.olive.send(case.closing(:denied))
    pry(case, outsiders, round: 2)

    // The worlds' mail isn't compared, so both have to send just this.
    expect news_for("hal", since).sorted() == [
      "Ben was appointed to hear the case.",
      "Ben withdrew from the case.",
      "Chen was appointed to hear the case.",
      "Chen withdrew from the case.",
      "Five candidates were offered for both sides to rank.",
      "Ivo was appointed to hear the case.",
      "The case was closed. The complaint is denied.",
    ]
  })
}

test "a list for a second five is as private as the first, even once the case is decided" {
  set_time_limit(20m)
  two_worlds.run(play, worlds => {
    case = ranked()
    outsiders = [copy case.cora, officer("omar")]
    record_conflicts_until(case, none)
    case.olive.send(case.offering(new_five.map(name => add_panelist(case.olive, name))))
    (one, another) = (case.listing(case.hal, [0, 1, 3]), case.listing(case.hal, [3, 4, 2, 1]))
    _ = worlds.secretly_either(
      owner: case.hal,
      outsiders: outsiders,
      () => case.hal.post_call(one),
      () => case.hal.post_call(another),
    )
    pry(case, outsiders, round: 2)

    // Cora sends no list, so Hal's alone decides.
    wait(75h)
    record_conflicts_until(case, 3, round: 2)
    case.olive.send(case.confirming(3, round: 2))
    case.olive.send(case.closing(:transferred))
    pry(case, outsiders, round: 2)
  })
}

test "if a case is settled while its lists are open, not even its officer learns what was in one" {
  set_time_limit(20m)
  two_worlds.run(play, worlds => {
    case = offered()
    outsiders = [copy case.cora, copy case.olive]
    (one, another) = (case.listing(case.hal, [0, 1, 2]), case.listing(case.hal, [4, 3, 2, 1]))
    _ = worlds.secretly_either(
      owner: case.hal,
      outsiders: outsiders,
      () => case.hal.post_call(one),
      () => case.hal.post_call(another),
    )
    case.olive.send(case.closing(:settled))
    wait(75h)
    pry(case, outsiders)
  })
}

// Both pairs of lists name Chen, Ben and Elif, from different ranks, totals and strikes.
test "an officer is sent the same for any lists that name the same people" {
  set_time_limit(20m)
  two_worlds.run(play, worlds => {
    (case, omar) = (offered(), officer("omar"))
    officers = [copy case.olive, copy omar]
    _ = worlds.secretly_either(
      owner: case.cora,
      outsiders: officers,
      () => send_both(case, [2, 0, 1, 4], [1, 2, 4, 3]),
      () => send_both(case, [2, 1, 4], [2, 1, 4]),
    )
    for step in [
      case.recording_conflict(2), case.confirming(1), case.recording_withdrawal(1),
      case.recording_conflict(4),
    ] {
      _ = case.seen_by(case.olive)
      _ = case.olive.send(Server.docket.desk(:to_do, Query {}))
      for call in [case.asking(0), case.recording_no_answer(0), case.confirming(0)] {
        _ = case.olive.post_call(call)
      }

      _ = case.olive.post_call(case.offering([]))
      case.olive.send(step)
    }

    _ = case.seen_by(case.olive)
    case.give_to(omar)
    _ = case.seen_by(omar)
    omar.send(case.closing(:settled))
  })
}

fn send_both(case: Dispute, coras: Ranking, hals: Ranking) -> Reply {
  case.hal.send(case.listing(case.hal, hals))
  case.cora.post_call(case.listing(case.cora, coras))
}

// After Chen, one pair of lists names Amara and two more, and the other has nobody left.
test "an officer can't tell who comes next, or how many are left" {
  set_time_limit(20m)
  two_worlds.run(play, worlds => {
    case = offered()
    _ = worlds.secretly_either(
      owner: case.cora,
      outsiders: [copy case.olive],
      () => send_both(case, [2, 0, 1, 3], [2, 0, 1, 3]),
      () => send_both(case, [2, 0, 1], [2, 3, 4]),
    )
    _ = case.seen_by(case.olive)
    case.olive.send(case.confirming(2))
    _ = case.seen_by(case.olive)
    for call in [
      case.asking(0),
      case.recording_no_answer(0),
      case.confirming(0),
      case.recording_conflict(0),
      case.offering([]),
    ] {
      _ = case.olive.post_call(call)
    }

    case.olive.send(case.closing(:denied))
  })
}

test "the sides can't tell that someone has had a conflict" {
  set_time_limit(5m)
  two_worlds.run(play, worlds => {
    case = ranked()
    _ = worlds.secretly(
      owner: case.olive,
      outsiders: [copy case.cora, copy case.hal],
      () => case.olive.post_call(case.recording_conflict(2)),
    )
    for side in [copy case.cora, copy case.hal] {
      _ = side.post_call(case.listing(side, [0, 1, 2]))
      try_to_decide(case, side)
    }
  })
}

test "nobody else can tell that a panelist has been asked, or has accepted" {
  set_time_limit(20m)
  two_worlds.run(play, worlds => {
    (case, chen) = (ranked(has_addresses: true), joined("chen"))
    outsiders = [copy case.cora, officer("omar"), joined("ben")]
    _ = worlds.secretly(owner: case.olive, outsiders: outsiders, () => {
      case.olive.send(case.asking(2))
      chen.post_call(case.accepting())
    })

    for outsider in outsiders { try_to_decide(case, outsider) }
  })
}

test "a colleague who is picking five for the same side can't tell who fell through, or why" {
  set_time_limit(20m)
  two_worlds.run(play, worlds => {
    (case, omar, chen) = (ranked(has_addresses: true), officer("omar"), joined("chen"))
    id = case.cora.send(Server.complaints.file(complaint_about("assam.example")))
    Dispute { ..case, id }.give_to(omar)
    _ = worlds.secretly_either(
      owner: case.olive,
      outsiders: [copy omar],
      () => case.olive.post_call(case.recording_conflict(2)),
      () => {
        case.olive.send(case.asking(2))
        chen.post_call(case.declining())
      },
    )
    _ = omar.send(Server.offers.pool(id))
    try_to_decide(case, omar)

    record_conflicts_until(case, none)
    case.olive.send(case.offering(new_five.map(name => add_panelist(case.olive, name))))
    case.olive.send(case.closing(:settled))
    expect omar.send(Server.offers.pool(id)).track_records.all(it => it.flags.is_empty())
  })
}

// Everything that these three are shown of the case, in any list or on the roster.
fn all_shown(case: Dispute, omar: TestClient) -> List<Text> {
  var replies = Shelf.all.map(shelf => omar.post_call(Server.docket.desk(shelf, Query {})))
  replies.push(omar.post_call(Server.roster.list()))
  for client in [copy case.cora, copy case.hal, copy omar] {
    replies.push(client.post_call(Server.cases.get(case.id)))
    replies.push(client.post_call(Server.warnings.list(case.id)))
    replies.push(client.post_call(Server.docket.mine()))
    replies.push(client.post_call(Server.panel.mine()))
  }

  expect replies.all(it => it.status() == 200)
  replies.map(it => it.body)
}

test "from the first request until nobody is left, the sides and a colleague get no mail, and see no change" {
  play(() => {
    (case, omar) = (ranked(has_addresses: true), officer("omar"))
    (chen, ben, elif) = (joined("chen"), joined("ben"), joined("elif"))
    wait(10s)
    (since, at_first) = (checkpoint(), all_shown(case, omar))
    is_silent = each(false, true)
    for (client, step) in [
      (copy case.olive, case.asking(2)),
      (chen, case.declining()),
      (copy case.olive, case.asking(1)),
      (copy ben, case.accepting()),
      (ben, case.declining()),
      (copy case.olive, case.asking(4)),
    ] {
      client.send(step)
      expect all_shown(case, omar) == at_first
    }

    if is_silent {
      wait(73h)
      expect all_shown(case, omar) == at_first
      case.olive.send(case.recording_no_answer(4))
    } else {
      elif.send(case.declining())
    }

    expect case.seen_by(case.olive).selection?.pick == :nobody_left
    expect all_shown(case, omar) == at_first
    for name in ["cora", "hal", "omar"] { expect news_for(name, since) == [] }
  })
}

// One pair of lists names Chen at once, and the other only after Amara.
test "an appointed panelist can't tell what was in the lists, or who came before them" {
  set_time_limit(20m)
  two_worlds.run(play, worlds => {
    (case, chen) = (offered(has_addresses: true), joined("chen"))
    _ = worlds.secretly_either(
      owner: case.cora,
      outsiders: [copy chen],
      () => send_both(case, [2, 0, 1, 4], [1, 2, 4, 3]),
      () => send_both(case, [0, 2, 1], [0, 2, 1]),
    )
    record_conflicts_until(case, 2)
    case.olive.send(case.asking(2))
    chen.send(case.accepting())
    case.olive.send(case.confirming(2))
    _ = chen.send(Server.panel.get(case.id))
  })
}

test "a holder who is made an admin still can't read the complainant's list" {
  play(() => {
    case = ranked()
    give_role("hal", :admin)
    seen = case.seen_by(case.hal)
    expect seen.place is :holder and seen.selection is none and seen.offer?.own_list == [1, 2, 4, 3]
    expect case.give_to(case.hal) fails e and e.kind is :forbidden
    expect case.hal.send(case.confirming(2)) fails e and e.kind is :forbidden
  })
}

test "an officer loses sight of who is named with the case, or with the role" {
  play(() => {
    (case, omar) = (ranked(), officer("omar"))
    case.give_to(omar)
    expect case.seen_by(case.olive).selection is none and case.seen_by(omar).selection is not none
    give_role("omar", :party)
    expect case.seen_by(omar) fails e and e.kind is :not_found
  })
}

// Both of Hal's lists name Chen, from different ranks and strikes.
test "a side that takes over its case from a second address learns only who is named" {
  set_time_limit(20m)
  two_worlds.run(play, worlds => {
    (case, second_address) = (offered(), officer("cora.at.home"))
    give_role("cora", :admin)
    (one, another) = (case.listing(case.hal, [1, 2, 4, 3]), case.listing(case.hal, [2, 3, 0]))
    _ = worlds.secretly_either(
      owner: case.hal,
      outsiders: [copy second_address],
      () => case.hal.post_call(one),
      () => case.hal.post_call(another),
    )
    case.cora.send(case.listing(case.cora, [2, 0, 1, 4]))
    case.give_to(second_address)
    seen = case.seen_by(second_address)
    expect seen.place is :officer and seen.selection?.pick == :named(2)
    expect seen.offer?.own_list is none
  })
}
