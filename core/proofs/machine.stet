part of machine

// The first `count` keys fall, and have different positions in their low bits. The others are 0.
spec fn are_sorted(keys: [i32; max_sorted_cards], count: Int) -> Bool {
  every at in 0..max_sorted_cards {
    keys[at] >= 0
      and if at >= count {
        keys[at] == 0
      } else {
        keys[at] & 7 < count and every earlier in 0..at {
          keys[earlier] > keys[at] and keys[earlier] & 7 != keys[at] & 7
        }
      }
  }
}

proof fn in_this_order(machine: Machine, hand: [Card], order: Order) {
  require order.positions.size == hand.size, order.has_no_repeats(hand.size)

  claim every strength: Strength {
    if machine.after_order(hand, order.positions).final_strength() == strength {
      machine.gives(hand, strength)
    }
  }
}
