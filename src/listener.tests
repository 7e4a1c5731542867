// Hears a sentence as a person would, and writes its figures down in digits. It shares nothing with
// the code that speaks them.
import ./money { Currency }

// `wording` is the sentence with a mark for each figure: $ for money, @ for a date, # for the rest.
pub data Heard { wording: Text, figures: List<Text> }

const below_twenty = "zero one two three four five six seven eight nine ten eleven twelve thirteen "
  + "fourteen fifteen sixteen seventeen eighteen nineteen"

const tens = "twenty thirty forty fifty sixty seventy eighty ninety"

const ordinals =
  "first second third fourth fifth sixth seventh eighth ninth tenth eleventh twelfth "
    + "thirteenth fourteenth fifteenth sixteenth seventeenth eighteenth nineteenth twentieth"

const months =
  "January February March April May June July August September October November December"

fn position(word: Str, list: Str) -> Int? { list.words().list().find(word) }

fn below_hundred(word: Str) -> Int? {
  (first, second) = word.cut('-')
  ten = position(first, tens) else return position(word, below_twenty)
  20 + ten * 10 + (try position(second else "zero", below_twenty))
}

fn day_of_month(word: Str) -> Int? {
  if word == "thirtieth" { return 30 }
  (first, second) = word.cut('-')
  last = second else return 1 + (try position(word, ordinals))
  (try below_hundred(first)) + 1 + (try position(last, ordinals))
}

table scale(word: Str) -> Int? {
  "thousand"    => 1000
  "million"     => 1_000_000
  "billion"     => 1_000_000_000
  "trillion"    => 1_000_000_000_000
  "quadrillion" => 1_000_000_000_000_000
  else          => none
}

table main_unit(currency: Currency, count: Int) -> Str {
  :pounds  | 1 => "pound"
  :pounds  | _ => "pounds"
  :dollars | 1 => "dollar"
  :dollars | _ => "dollars"
  :euros   | 1 => "euro"
  :euros   | _ => "euros"
}

table small_unit(currency: Currency, count: Int) -> Str {
  :pounds            | 1 => "penny"
  :pounds            | _ => "pence"
  :dollars or :euros | 1 => "cent"
  :dollars or :euros | _ => "cents"
}

type Ear { words: List<Text>, currency: Currency, at: Int = 0 }

fn Ear.peek(self, ahead: Int = 0) -> Text { @words.get(@at + ahead) else "" }

fn Ear.number(edit self) -> Int? {
  var group = try below_hundred(@peek()), total = 0
  @at += 1

  // A year, such as "twenty sixteen" or "nineteen oh five".
  if @peek() == "oh" { @at += 1 }
  if below_hundred(@peek()) is some(rest) {
    @at += 1
    return group * 100 + rest
  }

  loop {
    if @peek() == "hundred" {
      group *= 100
    } else if scale(@peek()) is some(size) {
      total += group * size
      group = 0
    } else if below_hundred(@peek()) is some(more) {
      group += more
    } else if @peek() != "and" {
      return total + group
    }

    @at += 1
  }
}

// Returns the next figure's mark and digits, if one comes next.
fn Ear.figure(edit self) -> (Text, Text)? {
  if @peek() == "the"
      and day_of_month(@peek(1)) is some(day)
      and position(@peek(3), months) is some(month) {
    @at += 4
    return ("@", "{(try @number()).zero_pad(4)}-{(month + 1).zero_pad(2)}-{day.zero_pad(2)}")
  }

  number = try @number()
  if @peek() == small_unit(@currency, number) {
    @at += 1
    return ("$", "0.{number.zero_pad(2)}")
  }

  if @peek() == main_unit(@currency, number) {
    @at += 1
    if @peek() != "and" { return ("$", "{number}.00") }
    @at += 1
    hundredths = try @number()
    if @peek() != small_unit(@currency, hundredths) { return none }
    @at += 1
    return ("$", "{number}.{hundredths.zero_pad(2)}")
  }

  var digits = "{number}"
  if @peek() == "point" {
    digits.add(".")
    @at += 1
    while position(@peek(), below_twenty) is some(digit) {
      digits.add("{digit}")
      @at += 1
    }
  }

  ("#", digits)
}

// Only a sum in `currency` is heard as money.
pub fn hear(sentence: Str, currency: Currency) -> Heard {
  var ear = Ear {
    words: sentence.trim_suffix(".").replace(",", " ,").words().map(word => copy word),
    currency,
  }

  var wording = List<Text>(), figures = List<Text>()
  while ear.at < ear.words.size {
    if ear.figure() is some((mark, digits)) {
      wording.push(mark)
      figures.push(digits)
    } else {
      wording.push(ear.peek())
      ear.at += 1
    }
  }

  Heard { wording: wording.join(" ").replace(" ,", ","), figures }
}

// Returns the sentence with its figures in digits, as in "The plan owes you $12.50."
pub fn write_down(sentence: Str, currency: Currency) -> Text {
  Heard { wording, figures } = hear(sentence, currency)
  var written = "", next = 0
  for char in wording.chars {
    if char is not '#' | '@' { written.push_char(char) }
    if char is '#' | '@' | '$' {
      written.add(figures[next])
      next += 1
    }
  }

  if sentence.ends_with(".") { written + "." } else { written }
}

// A percent or a number of hours, as the listener writes it.
pub fn digits<T: Shown>(number: T) -> Text { "{number}".without_trailing_zeros() }
