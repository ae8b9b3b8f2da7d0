// One case. What's asked of the user comes first, and the papers and the particulars follow.
import /src/cases
import ../layout { Shell }
import ./next_step { NextStep }
import ./papers { Papers }
import ./particulars { Particulars }
import ./stepper { Stepper }

view CaseScreen(id: Text) at "/cases/{id}" in Shell {
  live case = await Server.cases.get(id)

  <title>"{@case.domain}, {@case.reference}"</title>
  <main class="flow">
    <header>
      <hgroup>
        <h1>{@case.domain}</h1>
        <p>
          "Case {@case.reference}: {@case.complainant.name} v. {@case.holder?.name else "the holder"}"
        </p>
      </hgroup>
    </header>
    if @case.stage is not :closed { <Stepper stage={@case.stage}/> }
    <div class="case">
      <div class="stack">
        <NextStep case={@case}/>
        <Papers case={@case}/>
      </div>
      <Particulars case={@case}/>
    </div>
  </main>
}
