// What someone is in one case. A colleague is a case officer who doesn't have this case.
pub type Place = complainant | holder | officer | colleague

pub fn Place.is_party(self) -> Bool { self is :complainant | :holder }
