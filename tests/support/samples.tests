// Types that the tests of several rules read forms as.
import json { Json }

pub data One<T> { a: T }
pub type Payment<Card> = card(Card) | cash

pub One<T: Json + Owned> is Json
pub Payment<Card: Json + Owned> is Json { tag = :member("kind") }
