import ./samples { day, spell }

fn mistake(from: Str, to: Str, old_hours: WeeklyHours, hours: WeeklyHours) -> Mistake {
  Mistake { from: day(from), to: day(to), old_hours, hours }
}

test "the same hours aren't a mistake, however the spells are cut" {
  whole = [spell("2000-01-01", "2009-12-31", 20)]
  cut = [spell("2000-01-01", "2004-02-29", 20), spell("2004-03-01", "2009-12-31", 20)]
  expect find(whole, cut) == [] and find(cut, whole) == [] and find([], []) == []
  expect find(cut, []) == [mistake("2000-01-01", "2009-12-31", 20, 0)]
}

test "a mistake ends where either record's hours change" {
  expect find(
    [spell("2000-01-01", "2001-12-31", 10), spell("2002-01-01", "2002-12-31", 15)],
    [spell("2001-01-01", "2003-01-01", 20)],
  )
    == [
      mistake("2000-01-01", "2000-12-31", 10, 0),
      mistake("2001-01-01", "2001-12-31", 10, 20),
      mistake("2002-01-01", "2002-12-31", 15, 20),
      mistake("2003-01-01", "2003-01-01", 0, 20),
    ]
}

test "one day that was right keeps two like mistakes apart" {
  expect find([spell("2000-01-02", "2000-01-02", 20)], [spell("2000-01-01", "2000-01-03", 20)])
    == [mistake("2000-01-01", "2000-01-01", 0, 20), mistake("2000-01-03", "2000-01-03", 0, 20)]
}

test "a mistake may be on the calendar's first or last day" {
  expect find([spell("0000-01-01", "0000-01-01", 1)], [])
    == [mistake("0000-01-01", "0000-01-01", 1, 0)]
  expect find([], [spell("9999-12-31", "9999-12-31", 1)])
    == [mistake("9999-12-31", "9999-12-31", 0, 1)]
}

test "spells of both records are cut after the last day that's put right" {
  old_spells = [spell("2000-01-01", "2009-12-31", 10)]
  spells = [spell("2005-01-01", "2014-12-31", 20)]
  expect put_right_through(day("1999-12-31"), old_spells, spells) == old_spells
  expect put_right_through(day("2005-01-01"), old_spells, spells)
    == [spell("2005-01-01", "2005-01-01", 20), spell("2005-01-02", "2009-12-31", 10)]
  expect put_right_through(day("9999-12-31"), old_spells, spells) == spells
}
