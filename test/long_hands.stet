// Checks that a showdown against a long, unknown hand doesn't take much longer than it has to.
import random { Rng }
import showdown { Copies, Deal, HandSize, Part, Rules, Table }
import tasks
import ../poker
import ./common/random_deals { DealLimits, random_deal }
import ./common/samples { numbered_deck }
import ./common/tools { orders }

// How many deals a player wins alone, and in how many they tie.
type Record = (Int, Int)

type Kind = plain | by_combination

// The board and the known hands may have two cards to come between them.
const against_unknown = DealLimits {
  players: (1, 2),
  board_size: (0, 2),
  unknown_hands: 1,
  take_backs: (0, 2),
}

fn main() {
  thirteen = "Ac Ad Ah Kc Kd Qc Jd 9h 8s 7c 5d 4h 2s"
  check_deal(sets(13, 1), [(thirteen, (7_911_112_770, 0)), ("", (211_312_674, 0))], 3s)

  (ten, ties) = ("Ac Ad Ah Kc Kd Qc Jd 9h 8s 7c", 68_360_835_800)
  check_deal(sets(10, 2), [(ten, (8_660_268_225_610, ties)), ("", (312_627_780_493, ties))], 3s)

  (aces, queens) = ("Ac Ad Ah Kc Kd Qc Jd 9h 8s", "Ks Kh Qd Qh Qs 7c 5d 4h 2s")
  table_of_ten = sets(10, 1)
  check_deal(table_of_ten, [("", (733_940_592, 0)), (aces, (62_538_107_247, 0))], 5s)
  check_deal(
    table_of_ten,
    [("", (949_997_520, 0)), (aces, (71_432_735_760, 0)), (queens, (0, 0))],
    60s,
  )

  var rng = random.new(1)
  for _ in 0..30 {
    table = showdown.compile(random_game(edit rng))
    (deal, _) = random_deal(edit rng, table, against_unknown) else panic("the deck has enough")
    check_times(table, deal)
  }
}

// The largest set wins, and then the highest.
fn sets(hand_size: HandSize, copies: Copies) -> Table {
  var rules = poker.rules(hand_size)
  rules.deck.copies = copies
  rules.combinations = [4, 3, 2, 1].map(size => poker.high("{size}", [Part.of_a_kind(size)]))
  showdown.compile(rules)
}

// The limit is for the order that's given, and is about ten times what the work should take.
fn check_deal(table: Table, players: [(Str, Record)], limit: Duration) {
  deal = Deal { hands: players.map(((hand, _)) => table.cards(hand)), board_size: 0 }
  for kind in Kind.all {
    _ = time_on_one_core(table, deal, kind, limit)
    for seats in seatings(deal) {
      found = records(table, seated(deal, seats), kind)
      if found != seats.map(at => players[at].1) { panic("{players}, {seats}, {kind}: {found}") }
    }
  }
}

fn seatings(deal: Deal) -> List<List<Int>> { orders(List.filled_by(deal.hands.size, at => at)) }

fn seated(deal: Deal, seats: [Int]) -> Deal {
  Deal { ..deal, hands: seats.map(at => copy deal.hands[at]) }
}

fn records(table: Table, deal: Deal, kind: Kind) -> List<Record> {
  if kind == :plain {
    return table.shares(deal).shares.map(share => (share.wins, share.ties))
  }

  table.shares_by_combination(deal).players.map(player => {
    parts = player.combinations.map(each => each.1) + [player.nothing]
    (parts.sum(part => part.wins), parts.sum(part => part.ties))
  })
}

// The limit is on processor time, so a busy machine doesn't use it up.
fn time_on_one_core(table: Table, deal: Deal, kind: Kind, limit: Duration) -> Duration {
  start = Clock.monotonic()
  _ = tasks.isolated(limits: tasks.Limits { cpu: :total(limit) }, () => records(table, deal, kind))
  Clock.monotonic() - start
}

// The shares by combination set the pace, with the unknown hand last.
fn check_times(table: Table, deal: Deal) {
  pace = time_on_one_core(table, deal, :by_combination, 20s)
  for seats in seatings(deal) {
    for kind in Kind.all {
      _ = time_on_one_core(table, seated(deal, seats), kind, pace * 5 + 200ms)
    }
  }
}

// Most of these have few states, and far more ways to deal a hand.
fn random_game(edit rng: Rng) -> Rules {
  deck = numbered_deck(6 + rng.below(4), 4 + rng.below(2), 1 + rng.below(2))
  options = [
    poker.high("suited run", [Part.run(5)], :same),
    poker.high("four", [Part.of_a_kind(4)]),
    poker.high("run", [Part.run(4)]),
    poker.high("two pair", [Part.sets(2, 2)]),
    poker.high("pair", [Part.of_a_kind(2), Part.kickers(1)]),
  ]

  combinations = rng.sample(options, 1 + rng.below(3))
  has_flushes = combinations.any(each => each.suits == :same)
  Rules { deck, hand_size: 6 + rng.below(if has_flushes { 2 } else { 5 }), combinations }
}
