// Who would be named, one after another, if each had a conflict.
fn succession(complainant: Ranking?, holder: Ranking?) -> List<Seat> {
  var named = List<Seat>()
  while best(Lists { complainant, holder }, named) is some(seat) { named.push(seat) }
  named
}

test "the lowest combined rank wins, even if it's nobody's first choice" {
  // The totals are 6, 4, 8, 6 and 6.
  expect succession([0, 1, 2, 3, 4], [4, 3, 1, 2, 0]) == [1, 0, 3, 4, 2]
}

test "a tie goes to whoever was offered first" {
  expect succession([4, 2, 0], [0, 2, 4]) == [0, 2, 4]
}

test "one strike is enough, even against the other side's first choice" {
  expect succession([0, 1, 2], [4, 3, 2]) == [2]
}

test "a rank isn't counted again after the other side's strikes" {
  // Seat 0 has 4 + 1 and seat 1 has 1 + 2. Without the two who are struck, they'd tie.
  expect succession([1, 2, 3, 0, 4], [0, 1, 4]) == [1, 0, 4]
}

test "a missing list is no preference" {
  expect succession([3, 1, 4], none) == [3, 1, 4]
  expect succession(none, [3, 1, 4, 0]) == [3, 1, 4, 0]
  expect succession(none, none) == [0, 1, 2, 3, 4]
}
