import calls { ExportCall }
import test_tabs { css }
import server/scenarios { anonymous, becomes_true }
import ./cast { Dispute, joined, responded, served }
import ./main { play }

with scenarios

test "a side adds evidence, which only those in the case can open" with test_tabs {
  set_time_limit(2m)
  play(() => {
    case = responded()
    case.hal.send(case.adding_exhibit("Our lease, 1998"))
    tab = case.cora.open_tab(case.path())
    tab.click("Evidence")
    tab.add_file("mark.txt", "text/plain", "Registered in 2020")
    tab.drop_files(css(".drop-zone"), ["mark.txt"])
    tab.click("Add")
    expect becomes_true(5s, () => tab.texts(css(".evidence a")) == ["letter.txt", "mark.txt"])
    expect tab.texts(css(".evidence small"))
      == ["From the holder, Mar 1, 2027", "From the complainant, Mar 1, 2027"]

    link = tab.attribute("mark.txt", "href") else panic("it's a link")
    for client in [case.hal, case.olive] { expect client.get(link).body == "Registered in 2020" }
    expect joined("sam").get(link).status() == 404 and anonymous().get(link).status() == 401
  })
}

test "evidence isn't taken from an officer, from a holder who hasn't responded, or after closing" {
  play(() => {
    case = served()
    adding = case.adding_exhibit("A letter")
    expect case.olive.send(adding) fails e and e.kind is :forbidden
    expect case.hal.send(adding) fails e
      and e.message == "Send your response before you add evidence."
    case.olive.send(case.closing(:settled))
    expect case.cora.send(adding) fails e and e.message == "This case has been closed."
  })
}

test "a stranger who adds or opens evidence can't tell the case from one that doesn't exist" {
  play(() => {
    (case, sam) = (responded(), joined("sam"))
    case.cora.send(case.adding_exhibit("A letter"))
    exhibit_id = case.cora.send(Server.exhibits.list(case.id))[0].id
    ids = [copy case.id, "0123456789abcdef0123456789abcdef"]
    for id in ids {
      expect sam.send(Dispute { ..case, id }.adding_exhibit("A forgery")) fails e
        and e.kind is :not_found
        and e.message == "There's no such case, or you aren't part of it."
    }

    replies = ids.map(id => sam.get("/exhibits/{id}/{exhibit_id}"))
    expect replies.all(it => it.status() == 404) and replies[0].body == replies[1].body
  })
}
