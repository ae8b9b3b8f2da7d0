test "an answer is overdue from the instant that it's due" {
  due = Moment.epoch() + 72h
  request = Request { seat: 0, answer_due: due }
  expect request.answer(due - 1ms) == :awaited and request.answer(due) == :overdue
}
