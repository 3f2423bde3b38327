// How links and saves name a puzzle: by its level and its number.
import json { Json }
import ./setter { Level }

pub const last_number = 9999

pub type Number = Int where 1 <= it <= last_number

pub data PuzzleId { level: Level, number: Number = 1 }
pub PuzzleId is Json

// This is how a link names a puzzle, as in "sunday-3".
pub fn PuzzleId.text(self) -> Text { "{@level.name}-{@number}" }

pub fn PuzzleId.parse(text: Str) -> PuzzleId? {
  (level, some(number)) = text.cut('-') else return none
  PuzzleId { level: try Level.from_name(level), number: try Number.of(try number.to_int()) }
}

pub proof fn link_leads_back(id: PuzzleId) { claim PuzzleId.parse(id.text()) == id }

// The puzzle that's `steps` further along the same level, if there is one.
pub fn PuzzleId.plus(self, steps: Int) -> PuzzleId? {
  PuzzleId { level: @level, number: try Number.of(@number + steps) }
}

// The puzzle on the same level whose number the player has typed, if there is one.
pub fn PuzzleId.with_typed_number(self, typed: Str) -> PuzzleId? {
  PuzzleId { level: @level, number: try Number.of(try typed.trim().parse_digits(10)) }
}

test "a link leads back to its puzzle" (id: PuzzleId) { expect PuzzleId.parse(id.text()) == id }

test "a garbled link names no puzzle" {
  for text in ["", "sunday", "sunday-", "sunday-0", "sunday--1", "sunday-10000", "monday-1"] {
    expect PuzzleId.parse(text) is none
  }
}

test "just a whole number from 1 to 9999 can be typed" {
  from = PuzzleId { level: :market, number: 3 }
  for number in 1..=9999 {
    expect from.with_typed_number("{number}") == PuzzleId { level: :market, number }
  }

  expect from.with_typed_number(" 012 ")?.number == 12
  expect from.with_typed_number("9".repeat(30)) is none
  for typed in ["", " ", "0", "10000", "-1", "+1", "2.5", "1e3", "0x1", "1 2", "2b"] {
    expect from.with_typed_number(typed) is none
  }
}
