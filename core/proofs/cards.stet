part of cards

// This is the step that `with_copy` takes.
pub proof fn one_more_copy(earlier: Int, count: Int, taken: Int) {
  require 0 <= taken, 0 <= count

  claim earlier * choose(count, taken) * (count - taken) / (taken + 1)
    == earlier * choose(count, taken + 1)

  next_choice(count, taken)
}

// This is the step that counting a deal takes.
pub proof fn one_more_card(later: Int, count: Int, size: Int) {
  require 1 <= size <= count

  claim later * choose(count - 1, size - 1) * count / size == later * choose(count, size)

  next_choice(count - 1, size - 1)
}

proof fn next_choice(count: Int, size: Int) {
  require 0 <= size, 0 <= count

  claim choose(count, size + 1) * (size + 1) == choose(count, size) * (count - size)

  if count > 0 {
    next_choice(count - 1, size)
    if size > 0 { next_choice(count - 1, size - 1) }
  }
}
