// Chooses what to put at the top of a case, by its stage and by who is looking.
import /src/cases { CaseFile }
import ./ballot { ListEditor, OwnList }
import ./offer { Offering, WaitingForLists }
import ./service { Responding, Serving }
import ./step { Step }

pub view NextStep(case: CaseFile) {
  match (case.stage, case.offer) {
    (:filed, _) => <Serving case={case}/>
    (:responding, _) => <Responding case={case}/>
    (:offering, _) | (_, none) => <Offering case={case}/>
    (:ranking, some(offer)) if case.place.is_party() => <ListEditor
      case={case}
      offer={offer}
      key={offer.round}
    />
    (:ranking, some(offer)) => <WaitingForLists case={case} offer={offer}/>
    (:choosing, some(_)) => {
      <Step title="The lists have closed">
        <p>"The case officer is confirming the appointment."</p>
      </Step>
    }
  }
  if case.place.is_party() and case.stage is not :ranking and case.offer is some(offer) {
    <OwnList offer={offer}/>
  }
}
