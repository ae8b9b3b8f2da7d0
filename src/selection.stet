// What's shown of the search for a panelist.
import ./records { Round }
import ./roster { Details }

// What everyone in the case may see. The candidates are in the order of their seats.
pub data Offer { round: Int, candidates: List<Details>, deadline: Moment }

pub fn offer_in(round: Round) -> Offer {
  Offer {
    round: round.number,
    candidates: round.candidates.map(candidate => Details(candidate.panelist)),
    deadline: round.deadline,
  }
}
