// The column beside a case, which says who is in it and what it's about.
import /src/cases { CaseFile, Contact }
import ./closing { CloseButton }
import ./service { ServeAgainButton, TakeButton }

pub view Particulars(case: CaseFile) {
  <aside class="stack" aria-label="Particulars">
    <dl>
      <Someone title="Complainant" person={case.complainant} is_you={case.place is :complainant}/>
      <Someone title="Holder" person={case.holder} is_you={case.place is :holder}/>
      <Someone title="Case officer" person={case.officer} is_you={case.place is :officer}/>
      <div><dt>"Trademark"</dt><dd>{case.trademark}</dd></div>
      <div>
        <dt>"Remedy asked for"</dt>
        <dd>
          match case.remedy {
            :transfer => "Transfer of the name"
            :cancellation => "Cancellation of the name"
          }
        </dd>
      </div>
    </dl>
    if case.stage is not :closed {
      if case.place is :colleague and case.officer is not none { <TakeButton case={case}/> }
      if case.may_serve_again { <ServeAgainButton case={case}/> }
      if case.place is :officer { <CloseButton case={case}/> }
    }
  </aside>
}

view Someone(title: Str, person: Contact?, is_you: Bool) {
  <div>
    <dt>{title}</dt>
    if person is some(known) {
      <dd>
        {known.name}
        if is_you { " " <span class="badge primary">"you"</span> }
      </dd>
      <dd class="muted">{known.email}</dd>
    } else {
      <dd class="muted">"Not yet known"</dd>
    }
  </div>
}
