// How a break may be split: at multiples of 15 minutes, into pieces of at least 15.

const piece_minutes = 15

// Whether a break that has `length` minutes left may be cut after `minutes` of them.
pub fn can_cut(length: Int, minutes: Int) -> Bool {
  minutes % piece_minutes == 0 and minutes + piece_minutes <= length
}

// The shortest piece that such a break may start with, which is all of it if it can't be cut.
pub fn first_piece(length: Int) -> Int {
  if can_cut(length, piece_minutes) { piece_minutes } else { length }
}

expect can_cut(45, 30) and not can_cut(44, 30) and not can_cut(45, 20)
expect [10, 15, 29, 30, 45].map(length => first_piece(length)) == [10, 15, 29, 15, 15]
