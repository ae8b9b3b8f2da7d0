// How far a case has got. Everyone in a case sees the same stage. `task` is what's asked of whoever
// has to act, and `status` is what the others are told.
pub table Stage | step: Str  | task: Str               | status: Str {
  filed         | "Service"  | "Serve the complaint"   | "Waiting to be served"
  responding    | "Response" | "Respond"               | "Waiting for a response"
  offering      | "Offer"    | "Offer five candidates" | "Waiting for five names"
  ranking       | "Lists"    | "Rank the candidates"   | "Waiting for the lists"
  choosing      | "Choice"   | "Confirm the choice"    | "Waiting for an appointment"
  appointed     | "Panelist" | "Chase the decision"    | "With the panelist"
  closed        | "Closed"   | ""                      | "Closed"
}
