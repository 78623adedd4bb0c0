// Numbers the multisets of some symbols without gaps, so that a plain list can hold a value for
// each. A multiset is a hand whose order has been forgotten, and is written as a sorted list.
//
// Those of one size are ordered by their last symbol, then by the one before it, and so on. So a
// multiset's number is a sum with one term for each of its items.
import ./budget { Budget }

// counts[size][n] is how many multisets of that size can be made from the first n symbols.
pub type Multisets { pub readonly symbol_count: Size, counts: List<List<Int>> }

// The budget is charged for a value for each multiset of up to `largest` items.
pub fn Multisets.new(
  symbol_count: Size,
  largest: Size,
  bytes_each: Int,
  edit budget: Budget,
) -> Multisets {
  var counts: List<List<Int>> = [List.filled(symbol_count + 1, 1)]
  for size in 1..=largest {
    var row: List<Int> = [0]
    for n in 1..=symbol_count {
      ending_in_last = counts[size - 1][n]
      budget.spend(bytes_each * ending_in_last)
      row.push(row[n - 1] + ending_in_last)
    }

    counts.push(row)
  }

  Multisets { symbol_count, counts }
}

pub fn Multisets.count(self, size: Int) -> Int { @counts[size][@symbol_count] }

// The term for a multiset's last symbol, which is also the number of the first that ends in it.
pub inline fn Multisets.term(self, size: Int, symbol: Int) -> Int { @counts[size][symbol] }

// Has that term for each symbol, and then the count.
pub fn Multisets.terms(self, size: Int) -> [Int] { @counts[size] }

fn Multisets.items_of(self, size: Int, number: Int) -> List<Int> {
  var items = List.filled(size, 0), left = number
  for at in reverse 0..size {
    items[at] = @counts[at + 1].partition_point(term => term <= left) - 1
    left -= @counts[at + 1][items[at]]
  }

  items
}

// Visits the multisets of this size whose numbers are in from..to. `visit` gets each one's number,
// and for each symbol, the number of the multiset that also has that symbol.
pub inline fn Multisets.each<E>(self, size: Int, from: Int, to: Int, visit: fn(Int, [Int]) fails E)
    fails E {
  var items = @items_of(size, from), successors = List.filled(@symbol_count, 0)
  @find_successors(items, edit successors)
  for number in from..to {
    visit(number, successors)
    if size >= 2 and items[0] < items[1] {
      items[0] += 1
      raise_first_item(edit successors, items[0])
    } else if number + 1 < to {
      advance(edit items)
      @find_successors(items, edit successors)
    }
  }
}

// Most steps only raise the first item by one. It's the second item of a successor whose new symbol
// is lower, and the first of any other.
simd fn raise_first_item(edit successors: [Int], raised: Int) {
  for symbol, edit successor in successors {
    successor += if symbol < raised { raised } else { 1 }
  }
}

fn Multisets.find_successors(self, items: [Int], edit successors: [Int]) {
  // `others` is the sum of the old items' terms, when the new symbol goes in at `at`.
  var others = 0, symbol = 0
  for at, item in items { others += @counts[at + 2][item] }
  for at in 0..=items.size {
    terms = @counts[at + 1][..]
    end = if at < items.size { items[at] } else { @symbol_count }
    while symbol < end {
      successors[symbol] = others + terms[symbol]
      symbol += 1
    }

    if at < items.size { others += terms[end] - @counts[at + 2][end] }
  }
}

// Raises the first item that can rise without passing the next, and resets those before it.
fn advance(edit items: [Int]) {
  for at in 0..items.size {
    if at + 1 == items.size or items[at] < items[at + 1] {
      items[at] += 1
      items[..at].fill(0)
      return
    }
  }
}
