// Helpers that the tests share.
import time { Date }
import ./record { Hours, Spell }

pub fn day(text: Str) -> Date { Date.read(text) else panic("a test has a bad date") }

pub fn spell(from: Str, to: Str, hours: Hours) -> Spell {
  Spell { from: day(from), to: day(to), hours }
}
