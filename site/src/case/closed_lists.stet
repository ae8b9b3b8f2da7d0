// What the case's officer sees of the closed lists: who sent one, and whom they've named so far.
import /src/records { Cause }
import /src/selection { Offer, Selection }
import ./offer { Receipts }

table label_of(cause: Cause) -> Str {
  :conflict   => "Conflict"
  :withdrawal => "Withdrew"
  :declined   => "Declined"
  :no_answer  => "No answer"
}

pub view ClosedLists(offer: Offer, selection: Selection) {
  <article class="stack closed-lists">
    <hgroup>
      <h2>"Named so far"</h2>
      <p>"These names hint at the lists, so don't share them with either side."</p>
    </hgroup>
    <Receipts offer={offer}/>
    <ul class="list">
      for it in selection.ruled_out {
        <Name name={offer.candidates[it.seat].name} reason={it.reason}>
          <span class="badge warning">{label_of(it.cause)}</span>
        </Name>
      }
      match selection.pick {
        :named(seat) => <Name name={offer.candidates[seat].name}>
          <span class="badge primary">"Named"</span>
        </Name>
        :appointed(seat) => <Name name={offer.candidates[seat].name}>
          <span class="badge success">"Appointed"</span>
        </Name>
        :nobody_left => <li class="muted">"Nobody is left."</li>
      }
    </ul>
  </article>
}

view Name(name: Str, reason: Str = "", children: view()) {
  <li>
    <div class="person">
      <strong>{name}</strong>
      if not reason.is_empty() { <small>{reason}</small> }
    </div>
    <span class="end">children()</span>
  </li>
}
