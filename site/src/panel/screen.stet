// A case as its panelist sees it.
import /src/panel
import ../case/closing { Closed }
import ../layout { Shell }
import ../sides { versus }
import ./hearing { DecisionForm, Record, Sitting }
import ./request { Answering }

view PanelScreen(id: Text) at "/panel/{id}" in Shell {
  live hearing = await Server.panel.get(id)
  live brief = @hearing.brief

  <title>"{@brief.domain}, {@brief.reference}"</title>
  <main class="flow">
    <header>
      <hgroup>
        <h1>{@brief.domain}</h1>
        <p>
          "Case {@brief.reference}: {versus(@brief.complainant, @brief.holder)}, about the trademark {@brief.trademark}"
        </p>
      </hgroup>
    </header>
    <div class="stack hearing">
      if @hearing.papers is some(papers) {
        if @hearing.conclusion is some(conclusion) {
          <Closed
            outcome={conclusion.outcome}
            at={conclusion.closed_at}
            reasons={conclusion.reasons}
          />
        } else {
          <Sitting brief={@brief} papers={papers}/>
        }
        <Record brief={@brief} papers={papers}/>
        if @hearing.conclusion is none { <DecisionForm id={id} decisions={papers.decisions}/> }
      } else {
        <Answering brief={@brief}/>
      }
    </div>
  </main>
}
