// Counts the winners over every board, for a deal in which every hand is known.
//
// In a game like poker, suits don't matter on most boards. So each set of ranks is first played
// once without suits, and counted for all of its boards. Then just the boards on which some suit
// matters are dealt, and their counts are moved to their true winners.
part proofs/known_hands

import ./boards { Board, Family, Group, Lead, Numbering, Player, Scorer, winners }
import ./budget { Budget }
import ./cards { Card, Pile }
import ./machine { Machine, State, Suitless }
import ./multisets { Multisets }
import ./pot { Pot, is_unbeaten, winner_count }
import ./suitless { SuitCounts, max_counted_suits, one_of, suits_that_matter }

// With fewer boards, it's as fast to deal them all.
const least_boards_by_rank = 300

// The most memory to spend on a lead and a numbering for each set of ranks.
const max_bytes_by_rank = 64 << 20

// `held` has each player's cards, with those of the board so far.
pub fn deal_boards(machine: Machine, held: [List<Card>], piles: [Pile], board_count: Int) -> Pot {
  counts = count_by_rank(machine, held, piles, board_count) else {
    family = whole_family(machine, machine.start(), held, piles)
    count(machine, [family], Numbering {}, [0], held.size, board_count)
  }

  pot_of(counts, held.size)
}

// `counts` has how many deals each set of players wins.
fn pot_of(counts: [Int], player_count: Size) -> Pot {
  require player_count <= boards.max_players, counts.size == 1 << player_count

  // Just the players in a set are credited with its deals, and all of them alike.
  claim every size in 1..=player_count {
    every player in 0..player_count {
      result.won(size, player) == range_list(1, counts.size)
        .sum(set => counts[set] * credit_in(set, player_count, size, player))
    }
  }

  var pot = Pot(player_count)
  for set in 1..counts.size {
    invariant pot.player_count() == player_count
    invariant every size in 1..=player_count {
      every player in 0..player_count {
        pot.won(size, player) == range_list(1, set)
          .sum(done => counts[done] * credit_in(done, player_count, size, player))
      }
    }

    if counts[set] == 0 { continue }
    marks = List.filled_by(player_count, player => u32((set >> player) & 1))
    prove any player in 0..player_count { marks[player] == 1 } by { some_player(set, player_count) }
    prove every player, mark in marks { is_unbeaten(marks, mark) == is_in(set, player) }
    prove winner_count(marks) == range_list(0, player_count).count(player => is_in(set, player))
    pot.record(marks, counts[set])
  }

  pot
}

spec fn is_in(set: Int, player: Int) -> Bool { 0 <= player < 64 and (set >> player) & 1 == 1 }

// Is 1 if the set has this player and this size, and otherwise 0.
spec fn credit_in(set: Int, player_count: Int, size: Int, player: Int) -> Int {
  if is_in(set, player) and range_list(0, player_count).count(each => is_in(set, each)) == size {
    1
  } else {
    0
  }
}

fn whole_family(machine: Machine, start: State, held: [List<Card>], piles: [Pile]) -> Family {
  players = List.filled_by(held.size, at => Player {
    bit: u16(1) << at,
    state: machine.add_all(start, held[at]),
  })

  Family { groups: [Group { piles, count: machine.hand_size - held[0].size }], players }
}

// Moves each board's deals from the winners of its first lead to those of its last.
data Mover { first_leads: [Lead], by_winners: List<Int> }

Mover is Scorer {
  inline fn first_lead(self, board: Board) -> Lead { @first_leads[board.number] }

  inline fn score(edit self, board: Board, lead: Lead) {
    @by_winners[winners(@first_leads[board.number])] -= board.ways
    @by_winners[winners(lead)] += board.ways
  }
}

// Returns how many more deals each set of players wins than by the first leads.
fn count(
  machine: Machine,
  families: [Family],
  numbering: Numbering,
  first_leads: [Lead],
  player_count: Int,
  board_count: Int,
) -> List<Int> {
  var totals = List.filled(1 << player_count, 0)
  mover = Mover { first_leads, by_winners: totals }
  for part in boards.play(
    machine,
    families,
    numbering,
    board_count,
    mover,
    (take done) => take done.by_winners,
  ) {
    for set, deals in part { totals[set] += deals }
  }

  totals
}

// Lists each board's number, ways and lead.
data Lister { found: List<(u32, Size, Lead)> = [] }

Lister is Scorer {
  inline fn first_lead(self, _board: Board) -> Lead { 0 }

  inline fn score(edit self, board: Board, lead: Lead) {
    @found.push((board.number, board.ways, lead))
  }
}

// Returns none if the game or the deal doesn't suit this.
fn count_by_rank(
  machine: Machine,
  held: [List<Card>],
  piles: [Pile],
  board_count: Int,
) -> List<Int>? {
  suitless = try machine.suitless
  if board_count < least_boards_by_rank { return none }

  size = machine.hand_size - held[0].size
  var room = Budget(max_bytes_by_rank)
  sets = Multisets(machine.place_count, size, 32 + 4 * size, edit room) catch _ { return none }
  if sets.count(size) > board_count { return none }

  numbering = numbering_of(sets, size)
  by_rank = whole_family(machine, suitless.first, held, merged_by_place(piles))
  var leads = List.filled(sets.count(size), Lead(0)), counts = List.filled(1 << held.size, 0)
  for part in boards.play(
    machine,
    [by_rank],
    numbering,
    leads.size,
    Lister {},
    (take done) => take done.found,
  ) {
    for (number, ways, lead) in part {
      leads[number] = lead
      counts[winners(lead)] += ways
    }
  }

  families = suited_families(machine, suitless, held, piles)
  for set, change in count(machine, families, numbering, leads, held.size, board_count) {
    counts[set] += change
  }

  counts
}

fn numbering_of(sets: Multisets, board_size: Int) -> Numbering {
  next = List.filled_by(board_size, size => {
    var numbers = List<u32>()
    sets.each(size, 0, sets.count(size), (_, successors) => {
      for successor in successors { numbers.push(u32(successor)) }
    })

    numbers
  })

  Numbering { place_count: u32(sets.symbol_count), next }
}

// The first card of each place stands for the others.
fn merged_by_place(piles: [Pile]) -> List<Pile> {
  var merged = Map<u16, Pile>()
  for pile in piles {
    merged.get_or_insert(pile.card.place, Pile { ..pile, left: 0 }).left += pile.left
  }

  merged.values()
}

// The undealt cards that add the same to the suits' counts.
data Class { weight: SuitCounts, piles: List<Pile> }

// A family that's being chosen. It still needs `missing` cards from the `open` classes, and the
// others have added `added` to each player's counts.
data Choice { groups: List<Group> = [], open: List<Int>, missing: Size, added: SuitCounts = 0 }

data Splitter { classes: List<Class>, players: List<Player>, counts: List<SuitCounts> }

// Returns families that have each board on which some suit matters, once.
fn suited_families(
  machine: Machine,
  suitless: Suitless,
  held: [List<Card>],
  piles: [Pile],
) -> List<Family> {
  splitter = Splitter {
    classes: piles
      .group_by(pile => suitless.counter.by_card[pile.card.index])
      .map((weight, alike) => Class { weight, piles: alike }),
    players: whole_family(machine, machine.start(), held, []).players,
    counts: held.map(cards => suitless.counter.count(cards)),
  }

  all = Choice {
    open: List.filled_by(splitter.classes.size, at => at),
    missing: machine.hand_size - held[0].size,
  }

  var families = List<Family>()
  for suit in 0..max_counted_suits { splitter.split(all, one_of(suit), edit families) }
  families
}

// The suits that matter to some player, once this has been added to their counts.
fn Splitter.mattering(self, added: SuitCounts) -> SuitCounts {
  var suits = u64(0)
  for counts in @counts { suits |= suits_that_matter(counts + added) }
  suits
}

// Adds the choice's boards on which `suit` is the first suit that matters. It fixes how many cards
// come from each class that could make a difference, and starts with those that help this suit.
// allow(may-not-terminate): each deeper call has one open class fewer, and there are at most 256.
fn Splitter.split(self, choice: Choice, suit: SuitCounts, edit families: List<Family>) {
  var open_suits = u64(0)
  for class in choice.open { open_suits |= @classes[class].weight }
  possible = @mattering(choice.added + open_suits * u64(choice.missing))
  if possible & suit == 0 or @mattering(choice.added) & (suit - 1) != 0 { return }
  if choice.missing == 0 { return families.push(@family(choice, [])) }

  next = choice.open.first_where(class => @classes[class].weight & suit != 0)
    else choice.open.first_where(class => @classes[class].weight & possible != 0)
  chosen = next else {
    // These cards' suits can't matter, so any card will do for its place.
    rest = merged_by_place(choice.open.flat_map(class => copy @classes[class].piles))
    if size_of(rest) >= choice.missing {
      families.push(@family(choice, [Group { piles: rest, count: choice.missing }]))
    }

    return
  }

  class = @classes[chosen]
  for taken in 0..=min(choice.missing, size_of(class.piles)) {
    var narrower = Choice {
      groups: choice.groups,
      open: choice.open.filter(other => other != chosen),
      missing: choice.missing - taken,
      added: choice.added + class.weight * u64(taken),
    }

    if taken > 0 {
      narrower.groups.push(Group { piles: class.piles, count: taken })
    }

    @split(narrower, suit, edit families)
  }
}

// Suits can only make a hand stronger, so the first leads already cover the other players.
fn Splitter.family(self, choice: Choice, more: [Group]) -> Family {
  var players = List<Player>()
  for at, player in @players {
    if suits_that_matter(@counts[at] + choice.added) != 0 { players.push(player) }
  }

  Family { groups: choice.groups + more, players }
}

fn size_of(piles: [Pile]) -> Int { piles.sum(pile => pile.left) }
