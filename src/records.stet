// The rows that the desk saves. state.stet puts them in tables, and rules.stet says how they may
// change.
import server/backend_uploads { SavedFile }
import server/private_rows { Private }
import ../share/outcomes { Outcome }
import ../share/places { Place }
import ../share/ranking { has_no_repeats, Ranking, Seat, slate_size }
import ./addresses { Address }
import ./events { Event }

// A form shows the message that follows each `where`.
pub type Name = Text
  where not it.is_blank() and it.char_count() <= 100, "Enter a name of up to 100 characters."

pub type Trademark = Text
  where not it.is_blank() and it.char_count() <= 200,
    "Enter the trademark, in up to 200 characters."

pub type Statement = Text
  where not it.is_blank() and it.char_count() <= 40_000,
    "Set out your case, in up to 40,000 characters."

pub type Reason = Text
  where not it.is_blank() and it.char_count() <= 600, "Give a reason, in up to 600 characters."

pub type Reasons = Text
  where not it.is_blank() and it.char_count() <= 40_000,
    "Give your reasons, in up to 40,000 characters."

pub type Note = Text where it.char_count() <= 2_000, "Keep this to 2,000 characters."
pub type Particular = Text where it.char_count() <= 100, "Keep this to 100 characters."
pub type Background = Text where it.char_count() <= 600, "Keep this to 600 characters."

// A case knows people by their email address, since a holder is served before they have an account.
// Every account has confirmed its address, and can't change it.
pub data Person { name: Name, email: Address }

// Whoever has confirmed `email` is this panelist. They may have joined with another spelling of it,
// so it's plain text, and not an `Address`.
pub data Panelist {
  name: Name,
  based_in: Particular,
  languages: Particular,
  background: Background,
  is_available: Bool,
  email: Text? = none,
}

pub type Remedy = transfer | cancellation

// What can be decided of a complaint that asks for this.
pub table Remedy.decisions(self) -> List<Outcome> {
  :transfer     => [:transferred, :denied]
  :cancellation => [:cancelled, :denied]
}

pub data Complaint {
  reference: Text,
  domain: Text,
  trademark: Trademark,
  remedy: Remedy,
  complainant: Person,
  filed_at: Moment,
}

// Whom the complaint was served on.
pub data Service { holder: Person, response_due: Moment }

pub data Response { text: Statement, sent_at: Moment }

pub data Exhibit { file: SavedFile, side: Place, added_at: Moment }

// A panelist as they were when they were offered, so that editing the roster can't change an offer.
pub data Candidate { panelist_id: Text, panelist: Panelist }

pub fn Candidate.has_address(self, spelling: Str) -> Bool {
  @panelist.email is some(own) and addresses.are_same(own, spelling)
}

pub type Slate = List<Candidate>
  where it.size == slate_size and has_no_repeats(it.map(candidate => candidate.panelist_id))

pub type Cause = conflict | withdrawal | declined | no_answer

// Why a candidate can't hear the case after all. Only the case's officer sees this.
pub data Exclusion { seat: Seat, cause: Cause, reason: Reason }

// The officer has asked this candidate to hear the case. Only those two know of it.
pub data Request { seat: Seat, answer_due: Moment, is_accepted: Bool = false }

pub type Answer = awaited | overdue | accepted

pub fn Request.answer(self, now: Moment) -> Answer {
  if @is_accepted { :accepted } else if now < @answer_due { :awaited } else { :overdue }
}

// One offer of five candidates, and what has come of it.
pub data Round {
  number: Int,
  candidates: Slate,
  deadline: Moment,
  exclusions: List<Exclusion> = [],
  appointed: Seat? = none,
  request: Request? = none,      // until whoever was asked is appointed or ruled out
  decision_due: Moment? = none,  // An appointment that an older release saved has none.
}

pub fn Round.ruled_out(self) -> List<Seat> {
  claim every seat: Seat { result.has(seat) == @exclusions.any(it => it.seat == seat) }

  @exclusions.map(exclusion => exclusion.seat)
}

pub fn Round.name_at(self, seat: Seat) -> Text { @candidates[seat].panelist.name }

// The two lists for one round. Any code can tell whether one is there, but only access.stet can
// read it. A list's owner is its author's address.
pub data SealedLists { complainant: Private<Ranking>? = none, holder: Private<Ranking>? = none }

pub fn SealedLists.are_both_in(self) -> Bool { @complainant is not none and @holder is not none }

pub data Closing { outcome: Outcome, note: Note, closed_at: Moment }

// Once it's filed, only its officer and its panelist change a case. What the sides send is in other
// tables.
pub data Case {
  complaint: Complaint,
  officer: Person? = none,
  service: Service? = none,
  round: Round? = none,
  earlier_rounds: List<Round> = [],
  closing: Closing? = none,
}
  where are_different(complaint.complainant, service?.holder, officer),
    "Nobody is on both sides of a case, or is the officer of their own."

fn are_different(complainant: Person, holder: Person?, officer: Person?) -> Bool {
  holder?.email != complainant.email
    and officer?.email != complainant.email
    and (holder is none or holder?.email != officer?.email)
}

// Whether this is the address of a side, of the officer or of one of the current five.
pub fn Case.involves(self, spelling: Str) -> Bool {
  claim result
    == ([some(@complaint.complainant), @service?.holder, @officer].any(
      it => it is some(person) and addresses.are_same(Str(person.email), spelling)
    )
      or (@round is some(round) and any seat: Seat {
        round.candidates[seat].panelist.email is some(offered)
          and addresses.are_same(offered, spelling)
      }))

  addresses.are_same(Str(@complaint.complainant.email), spelling)
    or (@service is some(service) and addresses.are_same(Str(service.holder.email), spelling))
    or (@officer is some(officer) and addresses.are_same(Str(officer.email), spelling))
    or @round?.offers_address(spelling) == true
}

// Anyone can join and file, and a complaint is kept in memory for good. So each account may have
// only this many that no officer has served or closed yet.
pub const max_unserved = 50

// The id of the panelist who is hearing the case now.
pub fn Case.sitting_panelist(self) -> Text? {
  if @closing is not none { return none }
  round = try @round
  round.candidates[try round.appointed].panelist_id
}

// Whoever is appointed, or else has been asked. Closing a case ends a request, but not an
// appointment.
pub fn Case.engaged_seat(self) -> Seat? {
  round = try @round
  round.appointed else if @closing is none { round.request?.seat } else { none }
}

pub fn Case.engaged_address(self) -> Text? {
  (try @round).candidates[try @engaged_seat()].panelist.email
}

// The complainant's address, and the holder's once they've been served.
pub fn Case.sides(self) -> List<Address> {
  claim every email: Address {
    result.has(email) == (@complaint.complainant.email == email or @service?.holder.email == email)
  }

  complainant = @complaint.complainant.email
  if @service is some(service) { [complainant, service.holder.email] } else { [complainant] }
}

// Oldest first.
pub fn Case.rounds(self) -> List<Round> { @earlier_rounds + [@round else return @earlier_rounds] }

pub fn Case.has_offered(self, panelist_id: Str) -> Bool {
  @round?.offers(panelist_id) == true or @earlier_rounds.any(round => round.offers(panelist_id))
}

fn Round.offers(self, panelist_id: Str) -> Bool {
  @candidates.any(candidate => candidate.panelist_id == panelist_id)
}

pub fn Case.has_offered_address(self, spelling: Str) -> Bool {
  @round?.offers_address(spelling) == true
    or @earlier_rounds.any(round => round.offers_address(spelling))
}

fn Round.offers_address(self, spelling: Str) -> Bool {
  @candidates.any(candidate => candidate.has_address(spelling))
}

// Only the case's officer sees `reason`.
pub data Entry { event: Event, at: Moment, reason: Text }

pub type Purpose =
  | response_due
  | reminder
  | lists_due
  | answer_due
  | decision_reminder
  | decision_due

pub data Alarm { at: Moment, purpose: Purpose }
