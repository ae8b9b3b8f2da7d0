import ./cast { noon_on_march }

test "at 09:00, a deadline of 09:00 the next day gives enough time, and no earlier one does" {
  (now, next_day) = (noon_on_march(1) - 3h, noon_on_march(2) - 3h)
  expect check_gives_a_day(next_day, now) succeeds
  expect check_gives_a_day(next_day - each(1ms, 1m), now) fails e
    and e.message == "Give at least 24 hours from now."
}
