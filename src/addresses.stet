// Email addresses: when two are the same, how one is saved and mailed, and whose account is there.
//
// One address has many spellings, so its type says how to compare it:
// - Plain text may be any spelling, such as what was typed, a panelist's address, or the name that
//   server/members has for an account. Compare it with `are_same`, and not with `==`.
// - An `Address` is the one spelling that's saved for an account, a side or an officer.
// - An `AddressKey` is what all of the spellings have in common.
// `==` is right for the last two, and doesn't compile between one kind and another.
import smtp
import unicode
import server/account as server_account
import server/members { Member, Members }
import ./domains
import ./records { Person }
import ./state { database, State }

// Get a new one from `to_save`. `Str(address)` gives its spelling.
pub type Address = distinct Text

// This is for indexes and comparing, and is never saved or shown.
pub type AddressKey = distinct Text

// ## Comparing

pub fn are_same(a: Str, b: Str) -> Bool {
  claim if a == b { result }

  key_of(a) == key_of(b)
}

// Only one account can have a mailbox, whatever its capitals, and whether an accented letter is
// typed as one character or two. This has to agree with server/members, as addresses.tests checks.
pub fn key_of(spelling: Str) -> AddressKey {
  email = mailbox(spelling)

  // Folding would let a character such as the kelvin sign pass for a plain k.
  has_lookalike = email.char_list().any(c => c.utf8_size() > 1 and folded("{c}").size == 1)
  AddressKey(if has_lookalike { email.lower_ascii() } else { folded(email) })
}

pub fn Address.key(self) -> AddressKey { key_of(Str(self)) }

fn folded(text: Str) -> Text { unicode.nfc(unicode.fold_simple(unicode.nfc(text))) }

// ## Mailing

// Where mail to this address goes: bo@xn--mller-kva.de for bo@müller.de.
fn mailbox(spelling: Str) -> Text {
  (name, some(domain)) = spelling.cut('@') else return spelling
  "{name}@{domains.in_ascii(domain)}"
}

pub fn for_mail(spelling: Str) -> smtp.Address? {
  smtp.Address.parse_international(mailbox(spelling))
}

pub fn can_be_mailed(spelling: Str) -> Bool {
  server_account.is_email(mailbox(spelling)) and for_mail(spelling) is not none
}

// ## Saving

// Gives the spelling that the desk first had for this address, whether that came with an account or
// with a service. Serving a case again may still correct one that only that case has.
pub fn to_save(db: State, typed: Str, but_case: Str = "") -> Address {
  email = typed.trim()
  if person_at(db, email) is some((_, person)) { return person.email }
  served = db.cases.all_with_key(it => it.holder, key_of(email)).limit(2).to_list()
  served.first_where(((id, _)) => id != but_case)?.1.service?.holder.email else first_spelled(email)
}

fn first_spelled(typed: Str) -> Address { Address(typed.trim().lower_ascii()) }

// ## Accounts

pub fn account_at(db: State, accounts: Members, spelling: Str) -> Member? {
  accounts.get((try person_at(db, spelling)).0)
}

// What server/members calls the account at this address, or is to call a new one. That's its
// mailbox, since members would take the domains νίκος.gr and νίκοσ.gr for one.
pub fn account_name(db: State, accounts: Members, typed: Str) -> Text {
  account_at(db, accounts, typed.trim())?.name else mailbox(typed.trim())
}

// The same, for a visitor who is joining, signing in or resetting their password.
pub fn visitors_account_name(typed: Str) -> Text {
  // Any visitor can send this, and converting a megabyte is slow. server/members refuses it as it
  // is.
  if typed.size > 1_000 { return typed }
  account_name(database.state(), database.members(), typed)
}

// An account's name has its domain in ASCII, in which few people would know it.
pub fn shown_for(db: State, member: Member) -> Text {
  saved = Text(db.people.get(member.id)?.email else return member.name)
  if mailbox(saved) == saved { member.name } else { saved }
}

// ## One address that's saved under two spellings
// Earlier releases took bo@müller.de and bo@xn--mller-kva.de for two addresses, so saved accounts
// and services may have both. ADMIN_EMAIL still can, since server/members reads it as it's typed.

// Each of two such accounts is found by its own spelling.
fn person_at(db: State, spelling: Str) -> (Text, Person)? {
  found = db.people.all_with_key(it => it.address, key_of(spelling)).to_list()
  found.first_where(((_, person)) => unicode.equals_no_case(Str(person.email), spelling))
    else found.first()
}

// If there's an account under the other spelling, the admin keeps their own, or they couldn't sign
// in.
pub fn to_save_for_admin(db: State, accounts: Members, name: Str) -> Address {
  has_twin = account_at(db, accounts, name) is not none
  if has_twin { first_spelled(name) } else { to_save(db, name) }
}

// Whether someone can open a case that's served there. If their account has the other spelling,
// they can't until it's served again.
pub fn has_joined(db: State, accounts: Members, served: Address) -> Bool {
  account_at(db, accounts, Str(served)) is some(member)
    and not member.invited
    and db.people.get(member.id)?.email == served
}
