// One case. What's asked of the user comes first, and the papers and the particulars follow.
import widgets/tabs
import /src/cases { CaseFile }
import /src/warnings
import ../layout { Shell }
import ../sides { versus }
import ./alerts { Warnings }
import ./evidence { Evidence }
import ./next_step { NextStep }
import ./papers { Papers }
import ./particulars { Particulars }
import ./stepper { Stepper }
import ./timeline { Timeline }

view CaseScreen(id: Text) at "/cases/{id}" in Shell {
  live case = await Server.cases.get(id)
  live warnings = await Server.warnings.list(id)

  <title>"{@case.domain}, {@case.reference}"</title>
  <main class="flow">
    <header>
      <hgroup>
        <h1>{@case.domain}</h1>
        <p>"Case {@case.reference}: {versus(@case.complainant.name, @case.holder?.name)}"</p>
      </hgroup>
    </header>
    if @case.stage is not :closed { <Stepper stage={@case.stage}/> }
    <div class="case">
      <div class="stack">
        <Warnings shown={@warnings}/>
        <NextStep case={@case}/>
        <Record case={@case}/>
      </div>
      <Particulars case={@case}/>
    </div>
  </main>
}

table Part | title: Str {
  papers   | "Statements"
  evidence | "Evidence"
  history  | "History"
}

view Record(case: CaseFile) {
  var shown = Part.papers

  <tabs.Tabs
    id="record"
    aria-label="The record"
    items={Part.all}
    selected={@shown}
    on.select={@shown = value}
  >
    view label(tab) { {tab.title} }
  </tabs.Tabs>
  <tabs.Panel id="record">
    // The papers stay drawn, so that a half-written response doesn't count as one whose form has
    // gone.
    <div class="papers" hidden={@shown is not :papers}><Papers case={case}/></div>
    if @shown is :evidence { <Evidence case={case}/> }
    if @shown is :history { <Timeline happenings={case.history}/> }
  </tabs.Panel>
}
