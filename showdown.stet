// Compiles a custom deck's hand rankings into a lookup table.

pub module

import ./core/cards
import ./core/errors
import ./core/rules

pub type Card = cards.Card
pub type Deck = cards.Deck

pub type Allowed = rules.Allowed
pub type Arrangement = rules.Arrangement
pub type Combination = rules.Combination
pub type HandSize = rules.HandSize
pub type Part = rules.Part
pub type Rules = rules.Rules
pub type Suits = rules.Suits
pub type TieBreaker = rules.TieBreaker

pub type DealError = errors.DealError
pub type RulesError = errors.RulesError
