// A few more ranks, suits or cards can make a table thousands of times larger. So each stage of the
// compiler counts what it's about to store, and stops before the machine runs out of memory.
import ./errors { RulesError }

pub type Budget { limit: Size, pub readonly left: Size }

pub fn Budget.new(limit: Size) -> Budget { Budget { limit, left: limit } }

pub fn Budget.spend(edit self, bytes: Int) {
  require bytes >= 0

  if bytes > @left { fail RulesError.too_large(@limit) }
  @left -= bytes
}
