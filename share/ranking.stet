// What a side's list is. Both the page and the server go by this.

pub const slate_size = 5
pub const max_strikes = 2

// A candidate's position in the officer's offer, from 0.
pub type Seat = Int where 0 <= it < slate_size

pub const all_seats: List<Seat> = [0, 1, 2, 3, 4]

// The candidates whom a side accepts, best first. Whoever is left out is struck.
pub type Ranking = List<Seat>
  where slate_size - max_strikes <= it.size <= slate_size and has_no_repeats(it),
    "Strike out at most two, and rank each of the others once."

pub fn has_no_repeats<T: Equal>(items: [T]) -> Bool {
  every i in 0..items.size {
    every j in 0..i { items[i] != items[j] }
  }
}

test "a list strikes at most two, and ranks each of the rest once" {
  expect Ranking.of([4, 0, 2]) is not none and Ranking.of([4, 3, 2, 1, 0]) is not none
  expect Ranking.of([]) is none and Ranking.of([4, 0]) is none
  expect Ranking.of([4, 0, 4]) is none and Ranking.of([0, 1, 2, 3, 4, 0]) is none
}
