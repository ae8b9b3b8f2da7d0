// Where a side strikes out and ranks the candidates.
import calls
import icons { Icon }
import router
import extra/sortable { Sortable }
import widgets/dialog
import widgets/toasts
import /share/ranking { all_seats, max_strikes, Ranking, Seat }
import /src/cases { CaseFile }
import /src/lists { Ballot }
import /src/selection { Offer }
import ../deadlines { Deadline }
import ../profile { Profile }
import ./step { Step }

pub view ListEditor(case: CaseFile, offer: Offer) {
  live saved: List<Seat> = offer.own_list else all_seats
  var order = @saved
  live is_edited = @order != @saved
  live is_sent = offer.own_list is not none
  live is_last = if case.place is :holder {
    offer.complainant_has_sent
  } else {
    offer.holder_has_sent
  }

  live decision = calls.deciding_on(Ballot { round: offer.round, sent: offer.own_list })

  // The list may have been sent from another device.
  task follow_the_saved_list {
    restart on @saved

    @order = @saved
  }

  task warn_of_unsent_changes {
    run while @is_edited

    await router.ask_before_leaving("Leave without sending your list?")
  }

  fn send() {
    chosen = Ranking.of(@order) else panic("the buttons allow only two strikes")
    detail = "The other side's is in, so neither list can be changed after this."
    if @is_last and not await dialog.confirm("Send your final list?", detail, accept: "Send it") {
      return
    }

    await Server.lists.send(case.id, @decision.seen, chosen)
    toasts.show("Your list is in.", kind: :success)
  }

  <Step
    title={if @is_sent { "Your list is in" } else { "Rank the candidates" }}
    is_yours={not @is_sent}
  >
    <p>
      if offer.round > 1 {
        "Nobody from the last lists could hear the case, so these five are new. "
      }
      if @is_sent {
        "You can change it until the other side's is in, or until "
      } else {
        "Put your first choice at the top, and strike out up to two. Send it by "
      }
      <Deadline at={offer.deadline}/>
      "."
    </p>
    <Ranked offer={offer} order={edit @order}/>
    <Struck offer={offer} order={edit @order}/>
    <Explanation offer={offer}/>
    if @is_last {
      <p class="alert warning">"The other side's list is in, so yours will be final."</p>
    }
    <footer class="row">
      <small class="muted">
        <Icon name={icons.lock}/>"The other side never sees your list."
      </small>
      <div class="row end">
        if @is_sent and @is_edited {
          <span class="status warning">"Not sent yet"</span>
          <button on.click={@order = @saved}>"Undo changes"</button>
        }
        <button class="primary" disabled={@is_sent and not @is_edited} on.click={await send()}>
          if @is_sent { "Send the changes" } else { "Send my list" }
        </button>
      </div>
    </footer>
  </Step>
}

view Ranked(offer: Offer, edit order: List<Seat>) {
  live may_strike = all_seats.size - @order.size < max_strikes

  <Sortable
    items={@order}
    id={seat => seat}
    name={seat => offer.candidates[seat].name}
    label="Your ranking"
    class="ranked"
    on.move={value.apply(edit @order, seat => seat)}
  >
    view row(seat) {
      name = offer.candidates[seat].name
      position = @order.find(seat) else return
      <div class="candidate">
        <span class="numeral">"{position + 1}"</span>
        <Profile details={offer.candidates[seat]}/>
        <div class="moves">
          <button
            class="ghost icon small"
            aria-label="Move {name} up"
            disabled={position == 0}
            on.click={@order.swap(position, position - 1)}
          >
            <Icon name={icons.arrow_up}/>
          </button>
          <button
            class="ghost icon small"
            aria-label="Move {name} down"
            disabled={position == @order.size - 1}
            on.click={@order.swap(position, position + 1)}
          >
            <Icon name={icons.arrow_down}/>
          </button>
          <button
            class="small"
            aria-label="Strike {name}"
            disabled={not @may_strike}
            on.click={@order.retain(other => other != seat)}
          >
            "Strike"
          </button>
        </div>
      </div>
    }
  </Sortable>
}

view Struck(offer: Offer, edit order: List<Seat>) {
  live seats = all_seats.filter(seat => not @order.has(seat))

  if @seats.is_empty() { return }
  <h3>"Struck out: {@seats.size} of {max_strikes}"</h3>
  <ul class="list struck">
    for seat in @seats {
      name = offer.candidates[seat].name
      <li>
        <del>{name}</del>
        <button class="small end" aria-label="Restore {name}" on.click={@order.push(seat)}>
          "Restore"
        </button>
      </li>
    }
  </ul>
}

view Explanation(offer: Offer) {
  in_order = offer.candidates.map(candidate => candidate.name).join(", ")

  <details>
    <summary>"How the panelist is chosen"</summary>
    <ul>
      <li>"Nobody whom either side strikes out can be appointed."</li>
      <li>"Each of the others has their two ranks added up, and the lowest total is named."</li>
      <li>"A tie follows the order of the offer: {in_order}."</li>
      <li>"A side that sends no list is taken to have no preference."</li>
      <li>
        "If the person who is named has a conflict of interest or withdraws, the same lists name the next."
      </li>
    </ul>
  </details>
}

// A side's own list, once it can't be changed.
pub view OwnList(offer: Offer) {
  <article class="stack own-list">
    <hgroup>
      <h2>"Your list"</h2>
      if offer.own_list is none {
        <p>"You didn't send one, which counts as having no preference."</p>
      } else {
        <p>"Only you can read this."</p>
      }
    </hgroup>
    ranking = offer.own_list else return
    <ol class="list">
      for position, seat in ranking key seat {
        <li><span class="numeral">"{position + 1}"</span>" {offer.candidates[seat].name}"</li>
      }
      for seat in all_seats if not ranking.has(seat) {
        <li>
          <span class="numeral danger"><Icon name={icons.x}/></span>
          <del>{offer.candidates[seat].name}</del>
          <small class="muted">" struck out"</small>
        </li>
      }
    </ol>
  </article>
}
