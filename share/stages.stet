// How far a case has got. Everyone in a case sees the same stage.
pub table Stage | step: Str  | status: Str {
  filed         | "Service"  | "Waiting to be served"
  responding    | "Response" | "Waiting for a response"
  offering      | "Offer"    | "Waiting for five names"
}
