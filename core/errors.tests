test "a refusal names what's wrong" {
  expect "{RulesError.too_large(1000)}"
    == "these rules need more than the memory_limit of 1000 bytes"
  expect "{RulesError.bad_combination("pair", "has no parts")}"
    == `the combination "pair" has no parts`
  expect "{DealError.from_another_deck}" == "a card is from another deck"
  expect "{DealError.too_many_copies("Ac")}" == "Ac is used more often than the deck has it"
  expect "{DealError.wrong_hand_size(1)}" == "the rules don't allow a hand of 1 card"
}
