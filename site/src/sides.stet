// Names a case by its two sides. The holder has no name until they've been served.
pub fn versus(complainant: Str, holder: Text?) -> Text {
  "{complainant} v. {holder else "the holder"}"
}

expect versus("Tea Ltd", "Hal") == "Tea Ltd v. Hal"
expect versus("Tea Ltd", none) == "Tea Ltd v. the holder"
