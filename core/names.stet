// Turns the names that a designer writes into positions.
import ./errors { RulesError }

// A list of names, no two of which are the same.
pub type Names { pub readonly list: List<Text>, positions: Map<Text, Int> }
  claim every name, position in @positions {
    0 <= position < @list.size and @list[position] == name
  }
  claim every position, name in @list { @positions.get(name) == position }

pub fn Names.new(list: [Text]) -> Names {
  claim if succeeds { result.list == list }

  var positions = Map<Text, Int>()
  for position, name in list {
    if positions.put(name, position) is not none { fail RulesError.repeated_name(name) }
  }

  Names { list, positions }
}

pub fn Names.count(self) -> Size { @list.size }

pub fn Names.find(self, name: Str) -> Int? { @positions.get(name) }

pub fn Names.position(self, name: Str) -> Int {
  @find(name) else fail RulesError.unknown_name(name)
}
