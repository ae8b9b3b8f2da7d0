// Chooses what to put at the top of a case, by its stage and by who is looking.
import /src/cases { CaseFile }
import ./service { Responding, Serving }
import ./step { Step }

pub view NextStep(case: CaseFile) {
  match case.stage {
    :filed => <Serving case={case}/>
    :responding => <Responding case={case}/>
    :offering => {
      <Step title="The case officer is choosing five candidates">
        <p>"Both sides will be offered the same five, to strike out and rank in private."</p>
      </Step>
    }
  }
}
