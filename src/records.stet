// The rows that the desk saves. state.stet puts them in tables, and rules.stet says how they may
// change.

// A form shows the message that follows each `where`.
pub type Name = Text
  where not it.is_blank() and it.char_count() <= 100, "Enter a name of up to 100 characters."

pub type Trademark = Text
  where not it.is_blank() and it.char_count() <= 200,
    "Enter the trademark, in up to 200 characters."

pub type Statement = Text
  where not it.is_blank() and it.char_count() <= 40_000,
    "Set out your case, in up to 40,000 characters."

// A case knows people by their email address, since a holder is served before they have an account.
// Every account has confirmed its address, and can't change it.
pub data Person { name: Name, email: Text }

pub fn Person.new(name: Name, email: Str) -> Person {
  Person { name, email: email.trim().lower_ascii() }
}

pub type Remedy = transfer | cancellation

pub data Complaint {
  reference: Text,
  domain: Text,
  trademark: Trademark,
  remedy: Remedy,
  complainant: Person,
  filed_at: Moment,
}

pub data Case { complaint: Complaint, officer: Person? = none }
  where officer?.email != complaint.complainant.email, "Nobody is the officer of their own case."
