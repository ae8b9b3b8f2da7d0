import test_tabs { css }
import server/scenarios { anonymous, kill, start, wait }
import ./cast { Dispute, complaint_about, joined, responded, served }
import ./main { play }
import ./docket

with scenarios

test "a trademark owner files a complaint, and is told of a mistake in it" with test_tabs {
  play(() => {
    tab = joined("cora").open_tab("/")
    tab.click("File a complaint")
    tab.type("Domain name", "larkspur tea")
    tab.type("Trademark", "LARKSPUR")
    tab.type("Grounds", "The site sells copies of our tea.")
    tab.click("File the complaint")
    expect tab.is_visible("Enter one domain name, such as example.com.")
    tab.type("Domain name", "https://www.Larkspur-Tea.shop/")
    tab.click("File the complaint")
    expect tab.texts(css("h1")) == ["larkspur-tea.shop"]
    expect tab.is_visible("The site sells copies of our tea.")
    tab.click("Cases")
    expect tab.is_visible("D2027-0001: you're the complainant")
  })
}

test "on a phone, the form's last note has its whole width, and its buttons aren't stretched"
    with test_tabs {
  set_time_limit(2m)
  play(() => {
    tab = joined("cora").open_tab("/")
    tab.resize(390, 800)
    other_button = tab.bounding_box("File a complaint")
    tab.click("File a complaint")
    note = tab.bounding_box(css("form > footer > small"))
    expect note.width == tab.bounding_box("Grounds").width
    for label in ["Cancel", "File the complaint"] {
      button = tab.bounding_box(label)
      expect button.height == other_button.height and button.y >= note.y + note.height
    }
  })
}

test "a complaint is filed once, even if it's sent again after the server is killed" {
  play(() => {
    cora = joined("cora")
    same_call = cora.with_header("idempotency-key", "k1")
    id = same_call.send(Server.complaints.file(complaint_about("tea.example")))
    kill()
    start([])
    expect same_call.send(Server.complaints.file(complaint_about("tea.example"))) == id
    expect cora.send(Server.docket.mine()).size == 1
    expect joined("sam").send(Server.docket.mine()).is_empty()
    expect anonymous().send(Server.docket.mine()) fails e and e.kind is :signed_out
  })
}

test "the holder responds, and the complainant reads it" with test_tabs {
  play(() => {
    case = served()
    hal = case.hal.open_tab(case.path())
    expect hal.texts(css("[aria-current=step]")) == ["Response"]
    hal.type("Your response", "Larkspur is my cat's name.")
    hal.click("Send the response")
    hal.click("Send it")
    expect hal.texts(css("[aria-current=step]")) == ["Offer"]

    cora = case.cora.open_tab(case.path())
    expect cora.texts(css(".written"))
      == ["The site sells copies of our tea.", "Larkspur is my cat's name."]
    expect not cora.is_visible("late")
  })
}

test "the case goes on without a response, and a late one is marked" with test_tabs {
  play(() => {
    case = served()
    wait(50h)
    expect case.seen_by(case.cora).stage is :responding
    wait(1h)
    expect case.seen_by(case.cora).stage is :offering
    case.hal.send(Server.complaints.respond(case.id, "I was away."))
    expect case.cora.open_tab(case.path()).is_visible("late")
  })
}

test "only the holder responds, and only once" {
  play(() => {
    case = responded()
    responding = Server.complaints.respond(case.id, "Take it.")
    expect case.cora.send(responding) fails e and e.kind is :forbidden
    expect case.olive.send(responding) fails e and e.kind is :forbidden
    expect case.hal.send(responding) fails e and e.message.starts_with("You've already responded")
  })
}

test "an owner has one open complaint about a name, and can't find out about anyone else's" {
  play(() => {
    case = served()
    again = Server.complaints.file(complaint_about("WWW.larkspur-tea.shop"))
    expect case.cora.send(again) fails e
      and e.message == "You've already complained about this name, in D2027-0001."
    _ = joined("sam").send(again)
    case.olive.send(case.closing(:dismissed))
    _ = case.cora.send(again)
  })
}

test "a name is the same however it's spelled, and one that only looks like it is another" {
  play(() => {
    cora = joined("cora")
    _ = cora.send(Server.complaints.file(complaint_about("müller.de")))
    for domain in ["xn--mller-kva.de", "mu\u{308}ller.de", "\u{ff4d}üller.de"] {
      expect cora.send(Server.complaints.file(complaint_about(domain))) fails e
        and e.message == "You've already complained about this name, in D2027-0001."
    }

    for domain in ["muller.de", "müll\u{435}r.de", "faß.de", "fass.de"] {
      _ = cora.send(Server.complaints.file(complaint_about(domain)))
    }
  })
}

test "a complaint is filed against the name that it's about, even if that name is www" {
  play(() => {
    cora = joined("cora")
    for domain in ["www.co.uk", "www.com.au", "www.tea.co.uk", "www.tea.de"] {
      _ = cora.send(Server.complaints.file(complaint_about(domain)))
    }

    expect cora.send(Server.docket.mine()).reversed().map(it => it.domain)
      == ["www.co.uk", "www.com.au", "tea.co.uk", "tea.de"]
  })
}

test "a pasted web address is filed without its query, fragment or port" {
  play(() => {
    cora = joined("cora")
    for pasted in [
      "https://c.example?x=1", "https://d.example#x", "e.example:8080",
      "https://www.f.example:8080/x",
    ] {
      _ = cora.send(Server.complaints.file(complaint_about(pasted)))
    }

    expect cora.send(Server.docket.mine()).reversed().map(it => it.domain)
      == ["c.example", "d.example", "e.example", "f.example"]
    expect cora.send(Server.complaints.file(complaint_about("a@b.example"))) fails e
      and e.field == "domain"
  })
}

test "an account has at most 50 complaints waiting to be served" {
  set_time_limit(2m)
  play(() => {
    // A complaint that has been served doesn't count.
    case = served()
    ids = List.filled_by(50, i => {
      case.cora.send(Server.complaints.file(complaint_about("tea-{i}.example")))
    })

    another = Server.complaints.file(complaint_about("oolong.example"))
    expect case.cora.send(another) fails e and e.message.starts_with("You have 50 complaints")
    _ = case.hal.send(another)

    // There's room for one more when an officer has dealt with one, either way.
    oldest = Dispute { ..case, id: ids[0] }
    oldest.give_to(case.olive)
    expect case.cora.send(another) fails e and e.message.starts_with("You have 50 complaints")
    case.olive.send(each(oldest.serving("hal@example.com"), oldest.closing(:dismissed)))
    _ = case.cora.send(another)
  })
}
