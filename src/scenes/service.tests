// Breaks in the corrected service, and how its spells are told.
import server/scenarios { CommandResult }
import ../../put_right { Spell }
import ../main { compared, example_explanation, figures, run_changed, summary_of, today, with_tool }
import ../random_cases { later }
import ../samples { day, spell }
import ./corrections { change, correction }
import ./edits { Edit, example_spells, first_recorded, part_time_as }

// How a summary ends, if the record has these breaks.
fn told_of(breaks: Str) -> Text {
  " a month.\nYour corrected record has {breaks}.\nDays in a break earn no pension.\n"
}

test "a break in service is told at the end of the summary" with scenarios {
  with_tool(() => {
    a_year: List<Edit> = [("2006-08-31", "2005-08-31")]
    expect figures(today, a_year).arrears.owed == 5764.89
    expect summary_of(today, a_year)
      .ends_with(told_of("one break in service, of three hundred and sixty-five days"))

    a_day: List<Edit> = [("2006-08-31", "2006-08-30")]
    expect figures(today, a_day).arrears.owed == 7880.28
    expect summary_of(today, a_day).ends_with(told_of("one break in service, of one day"))
  })
}

test "a day that's missing between two spells at the same hours keeps them apart" with scenarios {
  with_tool(() => {
    changes = [
      part_time_as([
        spell("1995-09-01", "2000-06-14", 22.5),
        spell("2000-06-16", "2006-08-31", 22.5),
      ]),
    ]
    expect figures(today, changes).arrears.owed == 7879.91
    expect summary_of(today, changes).ends_with(told_of("one break in service, of one day"))
    expect run_changed(today, changes).stdout.contains("""
      Here is part two.
      You worked from the sixth of April nineteen ninety-seven to the fourteenth of June two thousand.
      That was part time, at twenty-two point five hours a week.
      You worked from the sixteenth of June two thousand to the fifth of April two thousand and five.
      That was part time, at twenty-two point five hours a week.
      This part covers
      """)
  })
}

test "a break across a slice's boundary is one break, and one correction" with scenarios {
  with_tool(() => {
    changes = [
      part_time_as([
        spell("1995-09-01", "1997-03-31", 22.5),
        spell("1997-05-01", "2006-08-31", 22.5),
      ]),
      first_recorded(example_spells(22.5)),
    ]
    expect figures(today, changes).arrears.owed == 7709.24
    expect summary_of(today, changes).ends_with(told_of("one break in service, of thirty days"))
    expect compared(changes).corrections
      == [correction("1997-04-01", "1997-04-30", 22.5, 0, change(-19.92, -12.44, -69.68, -176.93))]
  })
}

test "a break that's only in the old service isn't told" with scenarios {
  with_tool(() => {
    var old_spells = example_spells(22.5)
    old_spells[1].to = day("2005-08-31")
    expect summary_of(today, [first_recorded(old_spells)]) == summary_of(today, [])

    found = compared([first_recorded(old_spells)])
    expect found.old.owed == 5764.89
    expect found.corrections.map(made => (made.change.pension, made.change.owed))
      == [(239.65, 2121.28)]
  })
}

test "days after the last spell aren't a break" with scenarios {
  with_tool(() => {
    changes: List<Edit> = [("2022-06-30", "2022-05-31")]
    expect figures(today, changes).arrears.owed == 7595.62
    expect summary_of(today, changes).ends_with(" a month.\n")
  })
}

test "each weekend that the spells leave out is a break" with scenarios {
  with_tool(() => {
    weeks = List.filled_by(575, week => Spell {
      from: max(day("1995-09-01"), later(day("1995-08-28"), 7 * week)),
      to: min(day("2006-08-31"), later(day("1995-09-01"), 7 * week)),
      hours: 22.5,
    })

    expect figures(today, [part_time_as(weeks)]).arrears.owed == 1127
    expect summary_of(today, [part_time_as(weeks)]).ends_with(
      told_of(
        "five hundred and seventy-four breaks in service, "
          + "of one thousand one hundred and forty-eight days in all"
      )
    )
  })
}

test "months in a row at the same hours are told as one spell, but listed apart" with scenarios {
  with_tool(() => {
    months = day("1995-09-01")
      .year_month()
      .through(day("2006-08-31").year_month())
      .map(month => Spell { from: month.first_day(), to: month.last_day(), hours: 22.5 })
    for spells in [months, months.reversed(), months.sorted_by(each => each.from.month)] {
      expect run_changed(today, [part_time_as(spells)])
        == CommandResult { stdout: example_explanation }

      // The second and third slices each begin partway through a month.
      slices = figures(today, [part_time_as(spells)]).pension.slices
      expect slices.map(part => part.earning.service.size) == [21, 97, 18]
    }
  })
}
