import ./money { TooLarge }
import ./plan { YearlyPercent }
import ./samples { day, plain_slice }

fn steps_of(
  increases: Increases,
  start: Str,
  as_of: Str,
  prorates_first: Bool = false,
) -> List<Text> {
  timing = Timing { start: day(start), as_of: day(as_of), month: 4, prorates_first }
  slice = Slice { ..plain_slice("2000-01-01"), increases }
  history(slice, timing, Yearly { pension: 1000, survivor: 500 })
    .map(step => "{step.on} {step.after.pension} {step.after.survivor}")
}

test "increases compound, for the retiree and the survivor" {
  expect steps_of(:fixed(3), "2020-03-31", "2021-04-01")
    == ["2020-04-01 1030.00 515.00", "2021-04-01 1060.90 530.45"]
}

test "there's no increase on the first day, or before its date" {
  expect steps_of(:fixed(3), "2020-04-01", "2021-03-31").is_empty()
  expect steps_of(:no_increases, "2020-04-01", "2030-04-01").is_empty()
}

test "only the first increase is prorated, by complete months" {
  expect steps_of(:fixed(3), "2019-11-02", "2021-04-01", prorates_first: true)
    == ["2020-04-01 1010.00 505.00", "2021-04-01 1040.30 520.15"]
  expect steps_of(:fixed(3), "2019-04-01", "2020-04-01", prorates_first: true)
    == ["2020-04-01 1030.00 515.00"]
}

test "a table may be in any order, and a year that it lacks is refused" {
  rows = Increases.by_year([
    YearlyPercent { year: 2021, percent: 10 },
    YearlyPercent { year: 2020, percent: 0 },
  ])
  expect steps_of(rows, "2020-01-01", "2022-03-31")
    == ["2020-04-01 1000.00 500.00", "2021-04-01 1100.00 550.00"]
  expect steps_of(rows, "2020-01-01", "2022-04-01") fails Refusal.no_increase(
    day("2000-01-01"),
    2022,
  )
}

test "the ends of the calendar" {
  expect steps_of(:fixed(3), "0000-01-01", "0000-03-31").is_empty()
  expect steps_of(:fixed(3), "9999-04-01", "9999-12-31").is_empty()
  expect steps_of(:fixed(3), "2020-01-01", "9999-12-31") fails TooLarge {}
}
