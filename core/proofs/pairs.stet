part of pairs

proof fn cells_differ(size: Int, row: Int, column: Int) {
  require 0 <= row < size, 0 <= column < size

  claim every other_row in 0..size {
    every other_column in 0..size {
      (other_row * size + other_column == row * size + column)
        == (other_row == row and other_column == column)
    }
  }
}

// Taking a card takes away its pairs with each card that's still there.
proof fn taking_a_card(grid: Grid, taken: [Int], pile: Int) {
  spec size = grid.left.size

  require is_symmetric(grid.strengths, grid.left.size), 0 <= pile < grid.left.size
  require every gone in taken { 0 <= gone < grid.left.size }

  claim grid.pairs(taken + [pile], size)
    == grid.pairs(taken, size)
      - grid.partners(pile, [], size)
      + (taken + [pile]).sum(gone => grid.counts(pile, gone))

  pairs_lost(grid, taken, pile, size)
  partners_left(grid, pile, taken + [pile])
}

proof fn pairs_lost(grid: Grid, taken: [Int], pile: Int, end: Int) {
  require is_symmetric(grid.strengths, grid.left.size), 0 <= pile < grid.left.size
  require 0 <= end <= grid.left.size

  claim grid.pairs(taken + [pile], end)
    == grid.pairs(taken, end)
      - if pile < end { grid.partners(pile, taken + [pile], end) } else { 0 }

  if end > 0 {
    last = end - 1
    pairs_lost(grid, taken, pile, last)
    partner_lost(grid, last, taken, pile, last)
    prove grid.counts(last, pile) == grid.counts(pile, last)
    prove grid.left_in(last, taken + [pile])
      == grid.left_in(last, taken) - if pile == last { 1 } else { 0 }
  }
}

proof fn one_more(count: Int) {
  claim two_of(count + 1) == two_of(count) + count
  claim 2 * two_of(count) == count * (count - 1)
}

proof fn partner_lost(grid: Grid, pile: Int, taken: [Int], gone: Int, end: Int) {
  claim grid.partners(pile, taken + [gone], end)
    == grid.partners(pile, taken, end) - if 0 <= gone < end { grid.counts(pile, gone) } else { 0 }

  if end > 0 { partner_lost(grid, pile, taken, gone, end - 1) }
}

proof fn partners_left(grid: Grid, pile: Int, taken: [Int]) {
  require every gone in taken { 0 <= gone < grid.left.size }

  claim grid.partners(pile, taken, grid.left.size)
    == grid.partners(pile, [], grid.left.size) - taken.sum(gone => grid.counts(pile, gone))

  if taken.last() is some(gone) {
    earlier = taken[..taken.size - 1]
    partners_left(grid, pile, earlier)
    partner_lost(grid, pile, earlier, gone, grid.left.size)
  }
}

// Counts a card from the first `rows` piles, and then another from the first `columns`.
spec fn ordered_pairs(grid: Grid, rows: Int, columns: Int) -> Int {
  if rows <= 0 { return 0 }
  pile = rows - 1
  ordered_pairs(grid, pile, columns)
    + grid.left_in(pile, []) * (grid.partners(pile, [], columns) - grid.counts(pile, pile))
}

proof fn each_pair_has_two_orders(grid: Grid, end: Int) {
  require is_symmetric(grid.strengths, grid.left.size), 0 <= end <= grid.left.size

  claim ordered_pairs(grid, end, end) == 2 * grid.pairs([], end)

  if end > 0 {
    each_pair_has_two_orders(grid, end - 1)
    one_more_column(grid, end - 1, end - 1)
    one_more(grid.left_in(end - 1, []))
  }
}

proof fn one_more_column(grid: Grid, rows: Int, column: Int) {
  require is_symmetric(grid.strengths, grid.left.size), 0 <= rows <= column < grid.left.size

  claim ordered_pairs(grid, rows, column + 1)
    == ordered_pairs(grid, rows, column)
      + grid.left_in(column, []) * grid.partners(column, [], rows)

  if rows > 0 {
    one_more_column(grid, rows - 1, column)
    prove grid.counts(rows - 1, column) == grid.counts(column, rows - 1)
  }
}
