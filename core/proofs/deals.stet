part of deals

// What `count_ways` has after some draws, of which `drawn` are in a group that isn't finished.
spec data Count { ways: Int, drawn: Int }

spec fn counted(draws: [Draw]) -> Count {
  claim result.drawn >= 0

  draw = draws.last() else return Count { ways: 1, drawn: 0 }
  before = counted(draws[..draws.size - 1])
  Count {
    ways: before.ways * draw.undealt / (before.drawn + 1),
    drawn: if draw.needed == 1 { 0 } else { before.drawn + 1 },
  }
}
