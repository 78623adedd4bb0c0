part of deals

// What `count_ways` ends with, if it has `later` when it gets back to these draws.
spec fn counted(draws: [Draw], later: Int) -> Int {
  claim if later >= 0 { result >= later }

  draw = draws.last() else return later
  counted(draws[..draws.size - 1], later * draw.undealt / draw.needed)
}
