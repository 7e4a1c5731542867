import ./samples { day, plain_record, plain_slice, spell }

fn three_slices() -> Slices {
  ["1990-01-01", "2000-01-01", "2010-01-01"].map(from => plain_slice(from))
}

fn checked(service: [Spell]) -> List<Spell> {
  checked_spells(three_slices(), Record { ..plain_record(), service })
}

test "a spell is cut where each slice begins" {
  spells = [spell("1995-06-01", "2010-01-01", 20)]
  expect spells_in_slice(three_slices(), 0, spells) == [spell("1995-06-01", "1999-12-31", 20)]
  expect spells_in_slice(three_slices(), 1, spells) == [spell("2000-01-01", "2009-12-31", 20)]
  expect spells_in_slice(three_slices(), 2, spells) == [spell("2010-01-01", "2010-01-01", 20)]
}

test "a slice gets nothing from a spell that ends the day before it" {
  expect spells_in_slice(three_slices(), 1, [spell("1995-06-01", "1999-12-31", 20)]).is_empty()
}

test "spells may come in any order, and may fill all the time that's allowed" {
  first = spell("1990-01-01", "1999-06-30", 40)
  second = spell("1999-07-01", "2019-12-31", 20)
  expect checked([second, first]) == [first, second]
}

test "a day that would count twice is refused" {
  long = spell("1991-01-01", "1999-06-30", 20)
  expect checked([spell("1999-06-30", "2001-01-01", 20), long]) fails Refusal.service_overlaps(
    day("1999-06-30")
  )
  expect checked([long, long]) fails Refusal.service_overlaps(day("1991-01-01"))
}

test "service that the plan can't count is refused" {
  expect checked([spell("1989-12-31", "1995-01-01", 40)]) fails Refusal.service_before_plan(
    day("1989-12-31")
  )
  expect checked([spell("2015-01-01", "2020-01-01", 40)]) fails Refusal.service_after_start(
    day("2020-01-01")
  )
  expect checked([spell("2015-01-01", "2016-01-01", 40.01)]) fails Refusal.hours_above_full_time(
    day("2015-01-01")
  )
}

test "service before the retiree was born is refused" {
  expect checked_spells(three_slices(), Record {
    ..plain_record(),
    born: day("2000-01-01"),
  }) succeeds

  record = Record { ..plain_record(), born: day("2000-01-02") }
  expect checked_spells(three_slices(), record) fails Refusal.service_before_birth(
    day("2000-01-01")
  )
}
