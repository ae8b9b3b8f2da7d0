import server/members
import server/saved_state
import ./state { database }

// Whether an account at the first address keeps anyone from joining at the second.
fn are_one_account(first: Str, second: Str) -> Bool {
  var tx = saved_state.fake_tx("", Moment.epoch())
  _ = members.add_account(edit tx, first, members.no_password(), database) catch _ { return false }
  tx.members.any_by_name(second) is not none
}

fn spellings_of(letter: Str) -> List<Text> {
  cased: List<Text> = [Text(letter), unicode.upper(letter), unicode.lower(letter)]
  cased + cased.map(unicode.nfc) + cased.map(unicode.nfd) + cased.map(unicode.nfkc)
}

// A case's claims are only as good as this comparison. If it told apart two spellings of one
// account, a side could be shut out, and if it confused two accounts, a stranger could get in.
test "a case takes two addresses for one exactly when the accounts do" {
  set_time_limit(2m)

  // Latin, Greek and Cyrillic, and then the signs and ligatures that look like their letters.
  (from, to) = each((0x41, 0x530), (0x1e00, 0x2000), (0x2126, 0x212c), (0xfb00, 0xfb07))
  for code in from..to {
    letter = Char(u32(code))
    if not unicode.is_word_char(letter) { continue }
    first = "{letter}@example.com"
    others = spellings_of("{letter}").map(spelling => "{spelling}@example.com")
    expect others.filter(it => is_same_address(first, it))
      == others.filter(it => are_one_account(first, it))
  }
}
