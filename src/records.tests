import server/account
import server/members
import server/saved_state
import ./state { database }

// Whether an account at the first address keeps anyone from joining at the second.
fn are_one_account(first: Str, second: Str) -> Bool {
  var tx = saved_state.fake_tx("", Moment.epoch())
  _ = members.add_account(edit tx, first, members.no_password(), database) catch _ { return false }
  tx.members.any_by_name(second) is not none
}

fn spellings_of(letters: Str) -> List<Text> {
  cased: List<Text> = [Text(letters), unicode.upper(letters), unicode.lower(letters)]
  cased + cased.map(unicode.nfc) + cased.map(unicode.nfd) + cased.map(unicode.nfkc)
}

// A case's claims are only as good as this comparison. If it told apart two spellings of one
// account, a side could be shut out, and if it confused two accounts, a stranger could get in.
test "a case takes two addresses for one exactly when the accounts do" {
  set_time_limit(2m)

  // Latin, Greek and Cyrillic, and then the signs and ligatures that look like their letters.
  (from, to) = each((0x41, 0x530), (0x1e00, 0x2000), (0x2126, 0x212c), (0xfb00, 0xfb07))
  for code in from..to {
    letters = "{Char(u32(code))}é"
    first = "{letters}@example.com"
    if not account.is_email(first) { continue }
    others = spellings_of(letters).map(spelling => "{spelling}@example.com")
    expect others.filter(it => is_same_address(first, it))
      == others.filter(it => are_one_account(first, it))
  }
}

test "an answer is overdue from the instant that it's due" {
  due = Moment.epoch() + 72h
  request = Request { seat: 0, answer_due: due }
  expect request.answer(due - 1ms) == :awaited and request.answer(due) == :overdue
}
