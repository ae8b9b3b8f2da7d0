import calls { Edit }
import test_tabs { css }
import server/scenarios
import ./cast { noon_on_march, offered, officer, ranked }
import ./main { play }
import ./account
import ./offers

with scenarios

test "the history has each step, but only the case's officer sees a conflict" with test_tabs {
  play(() => {
    case = offered()
    case.olive.send(Server.offers.extend(case.id, noon_on_march(8)))

    // That a side has changed its mind isn't recorded.
    case.cora.send(case.listing(case.cora, [0, 1, 2]))
    case.cora.send(case.listing(case.cora, [2, 0, 1, 4]))
    case.hal.send(case.listing(case.hal, [1, 2, 4, 3]))
    for call in [
      case.recording_conflict(2), case.confirming(1), case.recording_withdrawal(1),
      case.confirming(4),
    ] {
      case.olive.send(call)
    }

    case.olive.send(case.closing(:denied))
    hal = case.hal.open_tab(case.path())
    hal.click("History")
    expect hal.texts(css(".timeline p")).map(line => line.replace("\u{202f}", " ")) == [
      "The case was closed. The complaint is denied.",
      "Elif was appointed to hear the case.",
      "Ben withdrew from the case.",
      "Ben was appointed to hear the case.",
      "Both lists are in, and can't be changed.",
      "The holder sent a list.",
      "The complainant sent a list.",
      "The deadline for the lists was extended. Due by Mar 8, 2027, 12:00 PM.",
      "Five candidates were offered for both sides to rank. Due by Mar 4, 2027, 12:00 PM.",
      "The holder responded.",
      "The complaint was served on the holder. Due by Mar 3, 2027, 12:00 PM.",
      "olive (olive@example.com) became the case officer.",
      "The complaint was filed.",
    ]

    expect not hal.received_text().contains("Acted for")
      and not hal.received_text().contains("unwell")
    olive = case.olive.open_tab(case.path())
    olive.click("History")
    expect olive.texts(css(".timeline q")) == ["Is unwell.", "Acted for Larkspur."]
    expect case.seen_by(officer("omar")).history.size == 13
    expect case.seen_by(case.olive).history[9].text
      == "Chen was passed over for a conflict of interest."
  })
}

test "an officer who takes a case to see who is named can't hide behind a colleague's name" {
  play(() => {
    (case, omar) = (ranked(), officer("omar"))
    _ = omar.send(Server.account.rename(Edit.of("omar", "olive")))
    case.give_to(omar)
    expect case.seen_by(omar).selection is not none
    case.give_to(case.olive)
    for side in [copy case.cora, copy case.hal] {
      expect case.seen_by(side).history.map(it => it.text).filter(it => it.contains("officer")) == [
        "olive (olive@example.com) became the case officer.",
        "olive (omar@example.com) became the case officer.",
        "olive (olive@example.com) became the case officer.",
      ]
    }
  })
}
