// Each wild card is shown as a card of its own.
import showdown { Card, Copies, Deck, HandSize, Rules, Table, Wild }
import ../poker

fn deuces_wild(copies: Copies) -> Table {
  usual = poker.rules(5)
  showdown.compile(Rules {
    ..usual,
    deck: Deck { ..usual.deck, copies },
    wilds: [Wild { cards: ["2c", "2d", "2h", "2s"] }],
  })
}

// There are two copies of each joker.
fn poker_with(hand_size: HandSize, jokers: [Wild]) -> Table {
  var rules = Rules { ..poker.rules(hand_size), wilds: jokers }
  rules.deck.jokers = jokers.flat_map(wild => wild.cards)
  rules.deck.exceptions = rules.deck.jokers.map(name => (copy name, 2))
  showdown.compile(rules)
}

fn orders(cards: [Card]) -> List<List<Card>> {
  if cards.is_empty() { return [[]] }

  var all = List<List<Card>>()
  for at, card in cards {
    for rest in orders(cards[..at] + cards[at + 1..]) { all.push([card] + rest) }
  }

  all
}

// Every order of the hand has to be shown in the same way.
fn shown(table: Table, names: Str) -> Text {
  hand = table.cards(names)
  selection = table.best_selection(hand) else return "nothing"
  for order in orders(hand) { expect table.best_selection(order) == selection }

  plays = selection.plays.map(play => {
    (name, face) = (table.name(play.card), play.rank + play.suit)
    if name == face { face } else { "{name}={face}" }
  })

  "{selection.combination}: {plays.join(" ")}"
}

test "deuces are shown as different cards that the hand doesn't hold" {
  table = deuces_wild(1)
  expect shown(table, "Kh 2h 2s 9s 4c") == "three of a kind: Kh 2h=Kc 2s=Kd 9s 4c"
  expect shown(table, "Jh 2c 2d 2s 9d") == "four of a kind: Jh 2c=Jc 2d=Jd 2s=Js 9d"
}

test "a deuce that's played as itself is shown as itself" {
  expect shown(deuces_wild(1), "Ac 2d 3h 4s 5c") == "straight: 5c 4s 3h 2d Ac"
}

test "a second deck doesn't make room for twins" {
  expect shown(deuces_wild(2), "Qc 2h 2h 9s 4d") == "three of a kind: Qc 2h=Qd 2h=Qh 9s 4d"
}

test "two copies of a joker are shown as different cards" {
  expect shown(poker_with(7, [Wild { cards: ["*"] }]), "8d 8s * * Ad Ts 5h")
    == "four of a kind: 8d 8s *=8c *=8h Ad"
}
