import calls { Edit }
import test_tabs { BrowserTab, css }
import server/scenarios { TestClient, checkpoint, kill, set_peer, start, wait }
import ./cast {
  Dispute, add_panelist, complaint_about, five, give_role, joined, new_five, news_for, officer,
  ranked,
}
import ./complaints
import ./main { play }
import ./offers
import ./roster { Details, Listing }
import ./panel

with scenarios

// In D2027-0001 Chen has had a conflict, Ben has accepted and then declined, and Elif has been
// passed over for not answering.
fn fallen_through() -> Dispute {
  (case, ben) = (ranked(has_addresses: true), joined("ben"))
  case.olive.send(case.recording_conflict(2))
  case.olive.send(case.asking(1))
  ben.send(case.accepting())
  ben.send(case.declining())
  case.olive.send(case.asking(4))
  wait(72h)
  case.olive.send(case.recording_no_answer(4))
  case
}

// A further complaint, which Olive has taken and served.
fn another(first: Dispute, complainant: TestClient, holder: Str) -> Dispute {
  id = complainant.send(Server.complaints.file(complaint_about("tea{Random.below(1 << 40)}.shop")))
  case = Dispute { ..first, id, cora: complainant }
  case.give_to(case.olive)
  case.olive.send(case.serving("{holder}@example.com", due: Clock.now() + 48h))
  case
}

// The holder responds, Olive offers the first five on the roster, and both sides put `seat` first.
fn name_first(case: Dispute, holder: TestClient, seat: Int) {
  holder.send(Server.complaints.respond(case.id, "It's mine."))
  offer(case, case.olive.send(Server.roster.list())[..5].map(it => it.id))
  rank(case, holder, seat)
}

fn offer(case: Dispute, panelist_ids: [Text]) {
  case.olive.send(Server.offers.make(case.id, panelist_ids, Clock.now() + 48h))
}

fn rank(case: Dispute, holder: TestClient, seat: Int) {
  for side in [copy case.cora, copy holder] {
    side.send(case.listing(side, [seat, (seat + 1) % 5, (seat + 2) % 5]))
  }
}

fn picking(case: Dispute) -> BrowserTab { case.olive.open_tab("{case.path()}/offer") }

// Each of these that the table shows, after the name of the panelist whom it's under.
fn shown(case: Dispute, part: Str) -> List<Text> {
  tab = picking(case)
  var lines = List<Text>()
  for index, name in tab.texts(css("tbody .person strong")) {
    texts = tab.texts(css("tbody tr:nth-child({index + 1}) {part}"))
    lines.extend(texts.map(text => "{name}: {text}"))
  }

  tab.close()
  lines
}

fn counts(case: Dispute) -> List<Text> { shown(case, ".counts") }

fn flags(case: Dispute) -> List<Text> { shown(case, ".flags p") }

const first_flags: List<Text> = [
  "Ben: D2027-0001: declined. I advised Larkspur last year.",
  "Chen: D2027-0001: had a conflict. Acted for Larkspur.",
]

const first_counts: List<Text> = [
  "Ben: 1 decline",
  "Chen: 1 conflict",
  "Elif: 1 time passed over for not answering",
]

test "an officer who is picking five sees how often each has fallen through, and who is flagged"
    with test_tabs {
  play(() => {
    first = fallen_through()
    case = another(first, first.cora, "nina")
    expect counts(case) == first_counts and flags(case) == first_flags
    unrelated = another(first, joined("sam"), "nina")
    expect counts(unrelated) == first_counts and flags(unrelated) == []

    tab = picking(case)
    tab.click("Draw the rest at random")
    expect tab.texts(css(".picked")).sorted() == five
    expect tab.texts(css(".candidate .counts")).sorted()
      == ["1 conflict", "1 decline", "1 time passed over for not answering"]
    expect tab.texts(css(".candidate q")).sorted()
      == ["Acted for Larkspur.", "I advised Larkspur last year."]
    expect not case.olive.open_tab("/panelists").screen().contains("conflict")
  })
}

test "a side is matched by its address, in either role, however it's spelled" with test_tabs {
  play(() => {
    (first, sam) = (fallen_through(), joined("sam"))
    for (complainant, holder) in [(copy first.hal, "nina"), (copy sam, "CORA"), (sam, "hal")] {
      expect flags(another(first, complainant, holder)) == first_flags
    }

    // A complaint that hasn't been served has only its complainant to go by.
    id = first.cora.send(Server.complaints.file(complaint_about("assam.example")))
    unserved = Dispute { ..first, id }
    unserved.give_to(first.olive)
    expect flags(unserved) == first_flags
  })
}

test "someone who is flagged can be offered and named, and their flags are highest reference first"
    with test_tabs {
  play(() => {
    (first, nina, chen) = (fallen_through(), joined("nina"), joined("chen"))
    second = another(first, first.cora, "nina")
    name_first(second, nina, 2)
    expect second.named() == 2
    first.olive.send(second.asking(2))
    chen.send(second.accepting())
    first.olive.send(second.confirming(2))
    chen.send(Server.panel.withdraw(second.id, "I'm unwell."))

    third = another(first, first.cora, "sam")
    expect counts(third) == [first_counts[0], "Chen: 1 conflict · 1 withdrawal", first_counts[2]]
    expect flags(third)
      == [first_flags[0], "Chen: D2027-0002: withdrew. I'm unwell.", first_flags[1]]
  })
}

test "a track record outlasts a new five, a closing, a new name and address, and a restart"
    with test_tabs {
  play(() => {
    first = fallen_through()
    offer(first, new_five.map(name => add_panelist(first.olive, name)))
    first.olive.send(first.closing(:settled))
    chen = copy first.olive.send(Server.roster.list())[2]
    listed = Listing { details: chen.details, email: chen.email }
    renamed = Listing {
      details: Details { ..chen.details, name: "Chen Wei" },
      email: "wei@example.com",
    }

    _ = first.olive.send(Server.roster.update(chen.id, Edit.of(listed, renamed)))

    // A new entry with his old name and address is someone else.
    _ = add_panelist(first.olive, "Chen", "chen@example.com")
    kill()
    start([])

    case = another(first, first.cora, "nina")
    expect counts(case) == first_counts.map(it => it.replace("Chen", "Chen Wei"))
    expect flags(case) == first_flags.map(it => it.replace("Chen", "Chen Wei"))
  })
}

test "each round counts against its own five, and counts add up across cases" with test_tabs {
  play(() => {
    (first, nina) = (fallen_through(), joined("nina"))
    offer(first, new_five.map(name => add_panelist(first.olive, name)))
    rank(first, first.hal, 2)
    first.olive.send(first.confirming(2, round: 2))
    first.olive.send(first.recording_withdrawal(2, round: 2))
    second = another(first, first.cora, "nina")
    name_first(second, nina, 1)
    for seat in [1, 2] { first.olive.send(second.recording_conflict(seat)) }

    expect counts(another(first, first.cora, "sam")) == [
      "Ben: 1 conflict · 1 decline",
      "Chen: 2 conflicts",
      "Elif: 1 time passed over for not answering",
      "Hana: 1 withdrawal",
    ]
  })
}

test "a request that's unanswered, or ends with its case, counts for nothing" with test_tabs {
  play(() => {
    first = fallen_through()
    second = another(first, first.cora, "nina")
    name_first(second, joined("nina"), 0)
    first.olive.send(second.asking(0))
    wait(73h)
    third = another(first, first.cora, "sam")
    expect counts(third) == first_counts and flags(third) == first_flags
    first.olive.send(second.closing(:settled))
    expect counts(third) == first_counts and flags(third) == first_flags
  })
}

test "a missed answer counts even if the request was never mailed" with test_tabs {
  play(() => {
    first = ranked(has_addresses: true)
    wait(10s)
    since = checkpoint()
    set_peer("smtp", :down)
    first.olive.send(first.asking(2))
    wait(73h)
    first.olive.send(first.recording_no_answer(2))
    expect first.named() == 1
    set_peer("smtp", :ok)
    wait(2h)
    expect news_for("chen", since) == []
    expect counts(another(first, first.cora, "nina"))
      == ["Chen: 1 time passed over for not answering"]
  })
}

test "a conflict, a decline and a missed answer are shown only to the officer who has that case"
    with test_tabs {
  play(() => {
    (first, omar) = (fallen_through(), officer("omar"))
    olives = another(first, first.cora, "nina")
    omars = another(Dispute { ..first, olive: omar }, first.cora, "sam")
    expect counts(olives) == first_counts and counts(omars) == []
    expect flags(olives) == first_flags and flags(omars) == []
    first.give_to(omar)
    expect counts(olives) == [] and counts(omars) == first_counts
    expect flags(olives) == [] and flags(omars) == first_flags
  })
}

test "a colleague, or an officer who was a side, is shown a withdrawal but not its reason"
    with test_tabs {
  play(() => {
    first = ranked()
    for step in [first.recording_conflict(2), first.confirming(1), first.recording_withdrawal(1)] {
      first.olive.send(step)
    }

    give_role("hal", :officer)
    for picker in [officer("omar"), copy first.hal] {
      case = another(Dispute { ..first, olive: picker }, first.cora, "nina")
      expect counts(case) == ["Ben: 1 withdrawal"]
      expect flags(case) == ["Ben: D2027-0001: withdrew. Only that case's officer sees why."]
      reply = picker.post_call(Server.offers.pool(case.id))
      expect not reply.contains("unwell") and not reply.contains("Acted for")
    }
  })
}
