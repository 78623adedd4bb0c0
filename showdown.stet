// Compiles a custom deck's hand rankings into a lookup table.

pub module

import ./core/cards
import ./core/errors

pub type Card = cards.Card
pub type Deck = cards.Deck

pub type DealError = errors.DealError
pub type RulesError = errors.RulesError
