// Checks that a showdown against a long, unknown hand doesn't take much longer than it has to.
import showdown { Copies, Deal, HandSize, Part, Rules, Table }
import tasks
import ../poker

// How many deals a player wins alone, and in how many they tie.
type Record = (Int, Int)

type Kind = plain | by_combination

fn main() {
  thirteen = "Ac Ad Ah Kc Kd Qc Jd 9h 8s 7c 5d 4h 2s"
  check_deal(sets(13, 1), [(thirteen, (7_911_112_770, 0)), ("", (211_312_674, 0))], 3s)

  (ten, ties) = ("Ac Ad Ah Kc Kd Qc Jd 9h 8s 7c", 68_360_835_800)
  check_deal(sets(10, 2), [(ten, (8_660_268_225_610, ties)), ("", (312_627_780_493, ties))], 3s)
}

// The largest set wins, and then the highest.
fn sets(hand_size: HandSize, copies: Copies) -> Table {
  var rules = poker.rules(hand_size)
  rules.deck.copies = copies
  rules.combinations = [4, 3, 2, 1].map(size => poker.high("{size}", [Part.of_a_kind(size)]))
  showdown.compile(rules)
}

// The limit is about ten times what the work should take.
fn check_deal(table: Table, players: [(Str, Record)], limit: Duration) {
  deal = Deal { hands: players.map(((hand, _)) => table.cards(hand)), board_size: 0 }
  for kind in Kind.all {
    _ = time_on_one_core(table, deal, kind, limit)
    found = records(table, deal, kind)
    if found != players.map(((_, record)) => record) { panic("{players}, {kind}: found {found}") }
  }
}

fn records(table: Table, deal: Deal, kind: Kind) -> List<Record> {
  if kind == :plain {
    return table.shares(deal).shares.map(share => (share.wins, share.ties))
  }

  table.shares_by_combination(deal).players.map(player => {
    parts = player.combinations.map(each => each.1) + [player.nothing]
    (parts.sum(part => part.wins), parts.sum(part => part.ties))
  })
}

// The limit is on processor time, so a busy machine doesn't use it up.
fn time_on_one_core(table: Table, deal: Deal, kind: Kind, limit: Duration) -> Duration {
  start = Clock.monotonic()
  _ = tasks.isolated(limits: tasks.Limits { cpu: :total(limit) }, () => records(table, deal, kind))
  Clock.monotonic() - start
}
