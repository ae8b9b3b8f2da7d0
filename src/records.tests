import server/account
import server/members
import server/saved_state
import ./state { database }

// Whether an account at the first address keeps anyone from joining at the second.
fn are_one_account(first: Str, second: Str) -> Bool {
  var tx = saved_state.fake_tx("", Moment.epoch())
  _ = members.add_account(edit tx, first, members.no_password(), database) catch _ { return false }
  tx.members.any_by_name(second) is not none
}

fn spellings_of(letters: Str) -> List<Text> {
  cased: List<Text> = [Text(letters), unicode.upper(letters), unicode.lower(letters)]
  cased + cased.map(unicode.nfc) + cased.map(unicode.nfd) + cased.map(unicode.nfkc)
}

// A case's claims are only as good as this comparison. If it told apart two spellings of one
// account, a side could be shut out, and if it confused two accounts, a stranger could get in.
test "a case takes two addresses for one exactly when the accounts do" {
  set_time_limit(2m)

  // Latin, Greek and Cyrillic, and then the signs and ligatures that look like their letters.
  (from, to) = each((0x41, 0x530), (0x1e00, 0x2000), (0x2126, 0x212c), (0xfb00, 0xfb07))
  for code in from..to {
    letters = "{Char(u32(code))}é"
    first = "{letters}@example.com"
    if not account.is_email(first) { continue }
    others = spellings_of(letters).map(spelling => "{spelling}@example.com")
    expect others.filter(it => is_same_address(first, it))
      == others.filter(it => are_one_account(first, it))
  }
}

test "an answer is overdue from the instant that it's due" {
  due = Moment.epoch() + 72h
  request = Request { seat: 0, answer_due: due }
  expect request.answer(due - 1ms) == :awaited and request.answer(due) == :overdue
}

fn chars_in(ranges: List<Int>?) -> List<Char> {
  bounds = ranges else panic("Unicode has that")
  var chars = List<Char>()
  for pair in bounds.chunks(2) {
    for code in pair[0]..=pair[1] { chars.push(Char(u32(code))) }
  }

  chars
}

// The characters come from Unicode's own lists, and the braille blank is one that it leaves out.
test "no kind of space, and no character that doesn't show, makes a name another" {
  spaces = chars_in(unicode.property_ranges("White_Space")) + ['\u{2800}']
  for space in spaces {
    expect roster_key("{space}Zoë{space}{space}Wei{space}") == roster_key("Zoë Wei")
    expect roster_key("Zoë{space}Wei") != roster_key("ZoëWei")
  }

  unseen = chars_in(unicode.property_ranges("Default_Ignorable_Code_Point"))
    + chars_in(unicode.category_ranges("Cc")).filter(it => not spaces.has(it))
  for c in unseen {
    expect roster_key("{c}Z{c}oe{c}\u{308}{c} {c} Wei {c}") == roster_key("Zoë Wei")
  }
}

test "every letter, digit and sign that shows makes a name another" {
  set_time_limit(2m)
  ignorable = Set.of(chars_in(unicode.property_ranges("Default_Ignorable_Code_Point")))
  shown = chars_in(unicode.category_ranges(each("Lu", "Ll", "Nd", "Mn", "Pd", "Po")))
  for c in shown.filter(it => not ignorable.has(it)) {
    expect roster_key("Chen Wei{c}") != roster_key("Chen Wei")
  }
}
