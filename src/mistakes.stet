// Finds where the service that was first recorded differs from the corrected service.
import time { Date, DayNumber }
import ./record { Spell, WeeklyHours }
import ./service { are_apart, covers }

// A longest run of days, including both ends, that were recorded at `old_hours` and should have
// been at `hours`.
pub data Mistake { from: Date, to: Date, old_hours: WeeklyHours, hours: WeeklyHours }

// In claims, a day is its `day_number`, and hours are in hundredths. This doesn't depend on how the
// spells are cut or ordered.
pub spec fn recorded(spells: [Spell], day: Int) -> Int {
  spells.sum(spell => if covers(spell, day) { spell.hours.units } else { 0 })
}

// Whether each day with wrong hours is in exactly one mistake and no other day is in any, and the
// mistakes are the longest runs, oldest first.
pub spec fn are_the_mistakes(found: [Mistake], old_spells: [Spell], spells: [Spell]) -> Bool {
  (every day: Int {
    found.count(mistake => has_day(mistake, day))
      == if recorded(old_spells, day) != recorded(spells, day) { 1 } else { 0 }
  })
    and (every mistake in found {
      is_run(mistake, old_spells, spells)
        and not has_its_hours(mistake, old_spells, spells, mistake.from.day_number() - 1)
        and not has_its_hours(mistake, old_spells, spells, mistake.to.day_number() + 1)
    })
    and are_oldest_first(found)
}

spec fn has_day(mistake: Mistake, day: Int) -> Bool {
  mistake.from.day_number() <= day <= mistake.to.day_number()
}

spec fn has_its_hours(mistake: Mistake, old_spells: [Spell], spells: [Spell], day: Int) -> Bool {
  recorded(old_spells, day) == mistake.old_hours.units
    and recorded(spells, day) == mistake.hours.units
}

spec fn is_run(mistake: Mistake, old_spells: [Spell], spells: [Spell]) -> Bool {
  mistake.from.day_number() <= mistake.to.day_number()
    and mistake.old_hours != mistake.hours
    and every day: Int {
      if has_day(mistake, day) { has_its_hours(mistake, old_spells, spells, day) }
    }
}

spec fn are_oldest_first(found: [Mistake]) -> Bool {
  every later in 0..found.size, earlier in 0..later {
    found[earlier].to.day_number() < found[later].from.day_number()
  }
}

// Returns the mistakes, oldest first.
pub fn find(old_spells: [Spell], spells: [Spell]) -> List<Mistake> {
  proved require are_apart(old_spells) and are_apart(spells)
  claim are_the_mistakes(result, old_spells, spells)

  var found = List<Mistake>()
  all = old_spells + spells
  first = all.map(spell => spell.from.day_number()).min() else return found
  last = all.map(spell => spell.to.day_number()).max() else return found

  for day in first..last + 1 {
    invariant every other: Int {
      found.count(mistake => has_day(mistake, other))
        == if other < day and recorded(old_spells, other) != recorded(spells, other) {
          1
        } else {
          0
        }
    }

    invariant every mistake in found {
      after = mistake.to.day_number() + 1
      is_run(mistake, old_spells, spells)
        and not has_its_hours(mistake, old_spells, spells, mistake.from.day_number() - 1)
        and (after == day or after < day and not has_its_hours(mistake, old_spells, spells, after))
    }

    invariant are_oldest_first(found)

    old_hours = hours_on(old_spells, day)
    hours = hours_on(spells, day)
    if old_hours == hours { continue }

    date = Date.from_day_number(day)
    if found.last() is some(latest)
        and latest.to.day_number() == day - 1
        and latest.old_hours == old_hours
        and latest.hours == hours {
      found[found.size - 1].to = date
    } else {
      found.push(Mistake { from: date, to: date, old_hours, hours })
    }
  }

  found
}

fn hours_on(spells: [Spell], day: DayNumber) -> WeeklyHours {
  proved require are_apart(spells)
  claim result.units == recorded(spells, day)

  ended = spells.partition_point(spell => spell.to.day_number() < day)
  if spells.get(ended) is some(spell) and spell.from.day_number() <= day { spell.hours } else { 0 }
}

// Returns the service with every day up to and including `last` put right, and the rest as it was.
pub fn put_right_through(last: Date, old_spells: [Spell], spells: [Spell]) -> List<Spell> {
  claim every day: Int {
    recorded(result, day)
      == if day <= last.day_number() { recorded(spells, day) } else { recorded(old_spells, day) }
  }

  put_right = spells.filter_map(spell => part_through(last, spell))
  as_it_was = old_spells.filter_map(spell => part_after(last, spell))
  prove every day: Int {
    recorded(put_right, day) == if day <= last.day_number() { recorded(spells, day) } else { 0 }
  }

  prove every day: Int {
    recorded(as_it_was, day) == if day <= last.day_number() { 0 } else { recorded(old_spells, day) }
  }

  put_right + as_it_was
}

fn part_through(last: Date, spell: Spell) -> Spell? {
  claim if result is some(part) { part.hours == spell.hours }
  claim every day: Int {
    (result is some(part) and covers(part, day))
      == (covers(spell, day) and day <= last.day_number())
  }

  if spell.from.day_number() > last.day_number() { return none }
  if spell.to.day_number() <= last.day_number() { spell } else { Spell { ..spell, to: last } }
}

fn part_after(last: Date, spell: Spell) -> Spell? {
  claim if result is some(part) { part.hours == spell.hours }
  claim every day: Int {
    (result is some(part) and covers(part, day)) == (covers(spell, day) and day > last.day_number())
  }

  if spell.to.day_number() <= last.day_number() { return none }
  Spell { ..spell, from: Date.from_day_number(max(spell.from.day_number(), last.day_number() + 1)) }
}
