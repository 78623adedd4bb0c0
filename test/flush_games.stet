// Checks that a game in which only flushes count is no harder to compile than it has to be.
import showdown { Part, Rules }
import ../poker

fn main() {
  table = showdown.compile(high_card_flush())
  check(
    "High Card Flush",
    "{table.odds([]).combinations.map(each => each.1.count)}",
    "[6864, 267696, 3814668, 26137540, 78881088, 24676704, 0]",
  )
}

fn check(what: Str, found: Str, expected: Str) {
  if found != expected { panic("{what}: found {found}, but expected {expected}") }
}

fn high_card_flush() -> Rules {
  flushes = [7, 6, 5, 4, 3, 2, 1].map(size => poker.high("{size}", [Part.singles(size)], :same))
  Rules { ..poker.rules(7), combinations: flushes }
}
