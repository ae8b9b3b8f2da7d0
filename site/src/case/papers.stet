// What the two sides have written.
import locale
import /src/cases { CaseFile, Paper }

pub view Papers(case: CaseFile) {
  <PaperText title="The complaint" author={case.complainant.name} paper={case.complaint}/>
}

view PaperText(title: Str, author: Str, paper: Paper) {
  <article class="stack">
    <hgroup>
      <h2>{title}</h2>
      <p>"{author}, {locale.date_time(paper.sent_at)}"</p>
    </hgroup>
    <p class="written">{paper.text}</p>
  </article>
}
