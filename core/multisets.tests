fn Multisets.number(self, sorted: [Int]) -> Int {
  var number = 0
  for at, symbol in sorted { number += @term(at + 1, symbol) }
  number
}

test "multisets are numbered without gaps, and each leads to the right successors" {
  symbol_count = each(1..6)
  var budget = Budget(10_000)
  multisets = Multisets(symbol_count, 4, 1, edit budget)

  var lists: List<List<Int>> = [[]]
  for size in 0..4 {
    var larger = List.filled(multisets.count(size + 1), List<Int>())
    multisets.each(size, 0, multisets.count(size), (number, successors) => {
      expect multisets.number(lists[number]) == number
      expect multisets.items_of(size, number) == lists[number]
      for symbol, successor in successors {
        larger[successor] = (lists[number] + [symbol]).sorted()
        expect multisets.number(larger[successor]) == successor
      }
    })

    expect larger.all(list => list.size == size + 1)
    lists = larger
  }
}

test "too many multisets are refused before they're counted" {
  var budget = Budget(1 << 30)
  expect Multisets(13, 7, 4, edit budget).count(7) == 50_388
  expect Multisets(60_000, 64, 4, edit budget) fails :too_large(_)
}
