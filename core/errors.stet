// The two ways in which the package refuses what it's given.

// Why a set of rules can't be compiled.
pub type RulesError =
  | unknown_name(Text)
  | repeated_name(Text)
  | bad_deck(Text)
  // Holds the combination's name, and what's wrong with it.
  | bad_combination(Text, Text)
  // Holds the lowest rank that's in the deck and that a run allows, but that the run order lacks.
  | not_in_run_order(Text)
  // Holds the memory limit that compiling would have passed.
  | too_large(Int)
  // Only a memory limit of several gigabytes lets compiling get this far.
  | too_many_states

RulesError is Shown {
  fn text(self) -> Text {
    match self {
      :unknown_name(name) => "the rules use the name \"{name}\", but don't define it there"
      :repeated_name(name) => "the rules list \"{name}\" twice"
      :bad_deck(reason) => "the deck {reason}"
      :bad_combination(name, reason) => "the combination \"{name}\" {reason}"
      :not_in_run_order(rank) => "the run order lacks the rank \"{rank}\", which a run allows"
      :too_large(limit) => "these rules need more than the memory_limit of {limit} bytes"
      :too_many_states => "these rules need more states than a table can number"
    }
  }
}

// Why some cards can't be looked up or dealt.
pub type DealError =
  | unknown_card(Text)
  | from_another_deck
  | too_many_copies(Text)
  // Holds how many cards the hand has, or would have with the board.
  | wrong_hand_size(Int)
  | board_too_large
  | no_players
  | too_few_cards
  | too_many_deals

DealError is Shown {
  fn text(self) -> Text {
    match self {
      :unknown_card(name) => "the deck has no card named \"{name}\""
      :from_another_deck => "a card is from another deck"
      :too_many_copies(name) => "{name} is used more often than the deck has it"
      :wrong_hand_size(size) => "the rules don't allow a hand of {size.with_noun("card", "cards")}"
      :board_too_large => "the board has more cards than its board_size"
      :no_players => "there's no hand to give the prize to"
      :too_few_cards => "the deck has too few cards left to finish the deal"
      :too_many_deals => "there are more than 2^56 ways to finish the deal"
    }
  }
}
