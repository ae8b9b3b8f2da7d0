// How a case can end. Only a panelist can make a decision.
pub table Outcome | is_decision: Bool | title: Str {
  transferred     | true              | "The name is to be transferred"
  cancelled       | true              | "The name is to be cancelled"
  denied          | true              | "The complaint is denied"
  settled         | false             | "The sides have settled"
  dismissed       | false             | "The complaint is withdrawn or dismissed"
}
