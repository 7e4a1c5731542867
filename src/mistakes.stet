// Finds where the service that was first recorded differs from the corrected service.
import time { Date, DayNumber }
import ./record { Spell, WeeklyHours }

// A longest run of days, including both ends, that were recorded at `old_hours` and should have
// been at `hours`.
pub data Mistake { from: Date, to: Date, old_hours: WeeklyHours, hours: WeeklyHours }

// Returns the mistakes, oldest first. Each list of spells is in date order, with no day twice.
pub fn find(old_spells: [Spell], spells: [Spell]) -> List<Mistake> {
  var found = List<Mistake>()
  all = old_spells + spells
  first = all.map(spell => spell.from.day_number()).min() else return found
  last = all.map(spell => spell.to.day_number()).max() else return found

  for day in first..last + 1 {
    old_hours = hours_on(old_spells, day)
    hours = hours_on(spells, day)
    if old_hours == hours { continue }

    date = Date.from_day_number(day)
    if found.last() is some(latest)
        and latest.to.day_number() == day - 1
        and latest.old_hours == old_hours
        and latest.hours == hours {
      found[found.size - 1].to = date
    } else {
      found.push(Mistake { from: date, to: date, old_hours, hours })
    }
  }

  found
}

fn hours_on(spells: [Spell], day: DayNumber) -> WeeklyHours {
  ended = spells.partition_point(spell => spell.to.day_number() < day)
  if spells.get(ended) is some(spell) and spell.from.day_number() <= day { spell.hours } else { 0 }
}

// Returns the service with every day up to and including `last` put right, and the rest as it was.
pub fn put_right_through(last: Date, old_spells: [Spell], spells: [Spell]) -> List<Spell> {
  spells.filter_map(spell => part_through(last, spell))
    + old_spells.filter_map(spell => part_after(last, spell))
}

fn part_through(last: Date, spell: Spell) -> Spell? {
  if spell.from.day_number() > last.day_number() { return none }
  if spell.to.day_number() <= last.day_number() { spell } else { Spell { ..spell, to: last } }
}

fn part_after(last: Date, spell: Spell) -> Spell? {
  if spell.to.day_number() <= last.day_number() { return none }
  Spell { ..spell, from: Date.from_day_number(max(spell.from.day_number(), last.day_number() + 1)) }
}
