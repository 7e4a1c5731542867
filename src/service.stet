// Shares the days of service out among the plan's slices.
import time { Date }
import ./plan { Slice, Slices }
import ./record { Hours, Record, Spell }
import ./refusal { Refusal }

// In claims, a day is its `day_number`.
pub spec fn covers(spell: Spell, day: Int) -> Bool {
  spell.from.day_number() <= day <= spell.to.day_number()
}

pub spec fn length(spell: Spell) -> Int { spell.to.day_number() - spell.from.day_number() + 1 }

// Whether no day is in two spells, and none is too early to have a slice.
pub spec fn has_each_day_once(spells: [Spell], slices: Slices) -> Bool {
  (every day: Int { spells.count(spell => covers(spell, day)) <= 1 })
    and every spell in spells { slices[0].from.day_number() <= spell.from.day_number() }
}

// Whether every day was worked between birth and the pension's start, at no more than full time.
pub spec fn is_possible(spell: Spell, record: Record) -> Bool {
  record.born <= spell.from
    and spell.to < record.pension_start
    and spell.hours <= record.full_time_hours
}

pub spec fn is_in_slice(slices: [Slice], index: Int, day: Int) -> Bool {
  0 <= index < slices.size
    and slices[index].from.day_number() <= day
    and (index + 1 == slices.size or day < slices[index + 1].from.day_number())
}

pub spec fn are_apart(spells: [Spell]) -> Bool {
  every later in 0..spells.size, earlier in 0..later {
    spells[earlier].to.day_number() < spells[later].from.day_number()
  }
}

// How many of the spells have this day at these hours.
pub spec fn times_counted(spells: [Spell], day: Int, hours: Hours) -> Int {
  spells.count(spell => covers(spell, day) and spell.hours == hours)
}

// Whether `part` has all the days of `spells` that fall in the slice, at their hours, and no
// others.
pub spec fn is_service_of_slice(
  part: [Spell],
  slices: [Slice],
  index: Int,
  spells: [Spell],
) -> Bool {
  every day: Int, hours: Hours {
    times_counted(part, day, hours)
      == if is_in_slice(slices, index, day) { times_counted(spells, day, hours) } else { 0 }
  }
}

// From the plan's first day on, each day is in one slice and no more.
pub proof fn each_day_has_one_slice(slices: Slices, day: Int) {
  require slices[0].from.day_number() <= day
  claim any index in 0..slices.size { is_in_slice(slices, index, day) }
  claim every a in 0..slices.size, b in 0..slices.size {
    if is_in_slice(slices, a, day) and is_in_slice(slices, b, day) { a == b }
  }
}

// Returns the record's spells in date order, and refuses any that would lose a day or count it
// twice.
pub fn checked_spells(slices: Slices, record: Record) -> List<Spell> {
  claim if succeeds { is_permutation(result, record.service) and are_apart(result) }
  claim if succeeds { has_each_day_once(record.service, slices) }
  claim if succeeds { record.service.all(spell => is_possible(spell, record)) }

  spells = record.service.sorted_by(spell => spell.from.day_number())
  for at, spell in spells {
    if spell.from.day_number() < slices[0].from.day_number() {
      fail Refusal.service_before_plan(spell.from)
    }

    if spell.from < record.born { fail Refusal.service_before_birth(spell.from) }
    if spell.to >= record.pension_start { fail Refusal.service_after_start(spell.to) }
    if spell.hours > record.full_time_hours { fail Refusal.hours_above_full_time(spell.from) }
    if at > 0 and spell.from.day_number() <= spells[at - 1].to.day_number() {
      fail Refusal.service_overlaps(spell.from)
    }
  }

  prove every day: Int { spells.count(spell => covers(spell, day)) <= 1 } by {
    apart_spells_share_no_day(spells, day)
  }

  spells
}

proof fn apart_spells_share_no_day(spells: [Spell], day: Int) {
  require are_apart(spells)
  claim spells.count(spell => covers(spell, day)) <= 1

  if spells.size > 0 { apart_spells_share_no_day(spells[..spells.size - 1], day) }
}

// Returns the parts of the spells that fall in one slice.
pub fn spells_in_slice(slices: Slices, index: Size, spells: [Spell]) -> List<Spell> {
  require index < slices.size
  claim is_service_of_slice(result, slices, index, spells)

  spells.filter_map(spell => part_in_slice(slices, index, spell))
}

fn part_in_slice(slices: Slices, index: Size, spell: Spell) -> Spell? {
  require index < slices.size
  claim every day: Int {
    (result is some(part) and covers(part, day))
      == (covers(spell, day) and is_in_slice(slices, index, day))
  }

  claim if result is some(part) { part.hours == spell.hours }

  first = max(spell.from.day_number(), slices[index].from.day_number())
  var last: Int = spell.to.day_number()
  if slices.get(index + 1) is some(next) { last = min(last, next.from.day_number() - 1) }
  if first > last { return none }

  Spell { ..spell, from: Date.from_day_number(first), to: Date.from_day_number(last) }
}

// Makes one spell of each longest run of days at the same hours. The spells are oldest first.
pub fn joined(spells: [Spell]) -> List<Spell> {
  var runs = List<Spell>()
  for spell in spells {
    if runs.last() is some(run)
        and run.hours == spell.hours
        and time.days_between(run.to, spell.from) == 1 {
      runs[runs.size - 1] = Spell { ..run, to: spell.to }
    } else {
      runs.push(spell)
    }
  }

  runs
}

// Returns how many days each break between the spells has. The spells are oldest first.
pub fn breaks(spells: [Spell]) -> List<Size> {
  var found = List<Size>()
  for at in 1..spells.size {
    days = time.days_between(spells[at - 1].to, spells[at].from) - 1
    if days > 0 { found.push(days) }
  }

  found
}
