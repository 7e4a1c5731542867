// Figures as a person would say them. Nothing is rounded, and there are no digits or symbols, which
// screen readers say in different ways.
import time { Date, Day, Year }
import ./money { Amount, Currency, Percent }
import ./number_words { Count }
import ./record { Hours }

pub fn count(number: Count, one: Str, many: Str) -> Text {
  "{number_words.text(number)} {if number == 1 { one } else { many }}"
}

pub fn amount(value: Amount, currency: Currency) -> Text {
  main = count(value.units / 100, currency.main_unit, currency.name)
  small = count(value.units % 100, currency.small_unit, currency.small_units)
  if value.units % 100 == 0 { main } else if value < 1 { small } else { "{main} and {small}" }
}

pub fn percent(value: Percent) -> Text { "{decimal(value.units, 4)} percent" }

pub fn hours(value: Hours) -> Text {
  "{decimal(value.units, 2)} {if value == 1 { "hour" } else { "hours" }}"
}

fn decimal(units: Count, places: Int) -> Text {
  require 1 <= places <= 4

  var step = 10.pow(places), rest = units % step
  var said = number_words.text(units / step)
  if rest > 0 { said.add(" point") }
  while rest > 0 {
    step /= 10
    said.add(" {number_words.text(rest / step)}")
    rest %= step
  }

  said
}

pub fn date(day: Date) -> Text {
  "the {ordinal(day.day)} of {time.month_names[day.month - 1]} {year(day.year)}"
}

pub fn year(number: Year) -> Text {
  if number < 1000 or number % 1000 < 10 { return number_words.text(number) }

  century = number_words.text(number / 100)
  match number % 100 {
    0 => "{century} hundred"
    1..=9 => "{century} oh {number_words.text(number % 100)}"
    else => "{century} {number_words.text(number % 100)}"
  }
}

const ordinals: List<Text> = [
  "first", "second", "third", "fourth", "fifth", "sixth", "seventh", "eighth", "ninth", "tenth",
  "eleventh", "twelfth", "thirteenth", "fourteenth", "fifteenth", "sixteenth", "seventeenth",
  "eighteenth", "nineteenth", "twentieth",
]

fn ordinal(day: Day) -> Text {
  match day {
    1..=20 => ordinals[day - 1]
    30 => "thirtieth"
    else => "{number_words.text(day - day % 10)}-{ordinals[day % 10 - 1]}"
  }
}
