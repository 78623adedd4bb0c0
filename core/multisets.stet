// Numbers the multisets of some symbols without gaps, so that a plain list can hold a value for
// each. A multiset is a hand whose order has been forgotten, and is written as a sorted list.
//
// Those of one size are ordered by their last symbol, then by the one before it, and so on. So a
// multiset's number is a sum with one term for each of its items.
import ./budget { Budget }

// counts[size][n] is how many multisets of that size can be made from the first n symbols.
pub type Multisets { symbol_count: Size, counts: List<List<Int>> }

// The budget is charged for a value for each multiset of up to `largest` items.
pub fn Multisets.new(
  symbol_count: Size,
  largest: Size,
  bytes_each: Int,
  edit budget: Budget,
) -> Multisets {
  var counts: List<List<Int>> = [List.filled(symbol_count + 1, 1)]
  for size in 1..=largest {
    var row: List<Int> = [0]
    for n in 1..=symbol_count {
      ending_in_last = counts[size - 1][n]
      budget.spend(bytes_each * ending_in_last)
      row.push(row[n - 1] + ending_in_last)
    }

    counts.push(row)
  }

  Multisets { symbol_count, counts }
}

pub fn Multisets.count(self, size: Int) -> Int { @counts[size][@symbol_count] }

pub fn Multisets.number(self, sorted: [Int]) -> Int {
  var number = 0
  for at, symbol in sorted { number += @counts[at + 1][symbol] }
  number
}

// Visits each multiset of this size in order. `visit` gets its number, and for each symbol, the
// number of the multiset that also has that symbol.
pub fn Multisets.each<E>(self, size: Int, visit: fn(Int, [Int]) fails E) fails E {
  var items = List.filled(size, 0), successors = List.filled(@symbol_count, 0)
  for number in 0..@count(size) {
    @find_successors(items, edit successors)
    visit(number, successors)
    advance(edit items)
  }
}

fn Multisets.find_successors(self, items: [Int], edit successors: [Int]) {
  // `others` is the sum of the old items' terms, when the new symbol goes in at `at`.
  var others = 0, symbol = 0
  for at, item in items { others += @counts[at + 2][item] }
  for at in 0..=items.size {
    terms = @counts[at + 1][..]
    end = if at < items.size { items[at] } else { @symbol_count }
    while symbol < end {
      successors[symbol] = others + terms[symbol]
      symbol += 1
    }

    if at < items.size { others += terms[end] - @counts[at + 2][end] }
  }
}

// Raises the first item that can rise without passing the next, and resets those before it.
fn advance(edit items: [Int]) {
  for at in 0..items.size {
    if at + 1 == items.size or items[at] < items[at + 1] {
      items[at] += 1
      items[..at].fill(0)
      return
    }
  }
}
