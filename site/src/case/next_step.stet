// Chooses what to put at the top of a case, by its stage and by who is looking.
import /src/cases { CaseFile }
import ./appointment { Appointed, Choosing }
import ./ballot { ListEditor, OwnList }
import ./closed_lists { ClosedLists }
import ./closing { Closed, DecidedBy }
import ./offer { Offering, WaitingForLists }
import ./service { Responding, Serving }

pub view NextStep(case: CaseFile) {
  match (case.stage, case.offer) {
    (:closed, _) => if case.ending is some(ending) {
      <Closed
        outcome={ending.outcome}
        at={ending.closed_at}
        note={ending.note}
        reasons={ending.reasons}
      >
        if ending.outcome.is_decision { <DecidedBy offer={case.offer}/> }
      </Closed>
    }
    (:filed, _) => <Serving case={case}/>
    (:responding, _) => <Responding case={case}/>
    (:offering, _) | (_, none) => <Offering case={case}/>
    (:ranking, some(offer)) => {
      if case.place.is_party() {
        <ListEditor case={case} offer={offer} key={offer.round}/>
      } else {
        <WaitingForLists case={case} offer={offer}/>
      }
    }
    (:choosing, some(offer)) => <Choosing case={case} offer={offer}/>
    (:appointed, some(offer)) => <Appointed case={case} offer={offer}/>
  }
  if case.selection is some(selection) and case.offer is some(offer) {
    <ClosedLists offer={offer} selection={selection}/>
  }
  if case.place.is_party() and case.stage is not :ranking and case.offer is some(offer) {
    <OwnList offer={offer}/>
  }
}
