// Whole numbers in English words.

pub table Word | value: Int {
  zero         | 0
  one          | 1
  two          | 2
  three        | 3
  four         | 4
  five         | 5
  six          | 6
  seven        | 7
  eight        | 8
  nine         | 9
  ten          | 10
  eleven       | 11
  twelve       | 12
  thirteen     | 13
  fourteen     | 14
  fifteen      | 15
  sixteen      | 16
  seventeen    | 17
  eighteen     | 18
  nineteen     | 19
  twenty       | 20
  thirty       | 30
  forty        | 40
  fifty        | 50
  sixty        | 60
  seventy      | 70
  eighty       | 80
  ninety       | 90
  hundred      | 100
  thousand     | 1_000
  million      | 1_000_000
  billion      | 1_000_000_000
  trillion     | 1_000_000_000_000
  quadrillion  | 1_000_000_000_000_000
  quintillion  | 1_000_000_000_000_000_000
  and_         | 0
}

pub type Count = Int where it >= 0

// The number that a listener takes the words to mean.
pub spec fn heard(words: [Word]) -> Int { closed_groups(words) + open_group(words) }

// The value of the words up to the last "thousand", "million" or the like.
spec fn closed_groups(words: [Word]) -> Int {
  last = words.last() else return 0
  before = words[..words.size - 1]
  closed_groups(before) + if last.value >= 1000 { open_group(before) * last.value } else { 0 }
}

// The value of the words after those.
spec fn open_group(words: [Word]) -> Int {
  last = words.last() else return 0
  before = words[..words.size - 1]
  if last.value >= 1000 {
    0
  } else if last is :hundred {
    open_group(before) * 100
  } else {
    open_group(before) + last.value
  }
}

pub fn words_for(number: Count) -> List<Word> {
  claim heard(result) == number

  if number == 0 { return [:zero] }

  var words = List<Word>(), rest: Count = number
  rest = add_scale(edit words, rest, :quintillion)
  rest = add_scale(edit words, rest, :quadrillion)
  rest = add_scale(edit words, rest, :trillion)
  rest = add_scale(edit words, rest, :billion)
  rest = add_scale(edit words, rest, :million)
  rest = add_scale(edit words, rest, :thousand)
  if 0 < rest < 100 and not words.is_empty() { words.push(:and_) }
  add_group(edit words, rest)
  words
}

// Says how many of `scale` are in `number`, if any, and returns what's left.
fn add_scale(edit words: List<Word>, number: Count, scale: Word) -> Count {
  require scale.value >= 1000, number / scale.value < 1000
  proved require open_group(words) == 0
  claim result < scale.value and open_group(words) == 0
  claim closed_groups(words) + result == closed_groups(old words) + number

  if number >= scale.value {
    add_group(edit words, number / scale.value)
    words.push(scale)
  }

  number % scale.value
}

fn add_group(edit words: List<Word>, group: Int) {
  require 0 <= group < 1000
  proved require open_group(words) == 0
  claim open_group(words) == group and closed_groups(words) == closed_groups(old words)

  rest = group % 100
  if group >= 100 {
    words.push(word_for(group / 100))
    words.push(:hundred)
    if rest > 0 { words.push(:and_) }
  }

  if rest >= 20 { words.push(word_for(rest - rest % 10)) }
  units = if rest >= 20 { rest % 10 } else { rest }
  if units > 0 { words.push(word_for(units)) }
}

// The table begins with zero to nineteen, and then has the tens.
fn word_for(value: Int) -> Word {
  require 0 <= value < 20 or 20 <= value < 100 and value % 10 == 0
  claim result.value == value

  Word.all[if value < 20 { value } else { 18 + value / 10 }]
}

pub fn text(number: Count) -> Text {
  words = words_for(number)
  var said = ""
  for at, word in words {
    if at > 0 {
      said.add(if 20 <= words[at - 1].value < 100 and word.value < 10 { "-" } else { " " })
    }

    said.add(if word is :and_ { "and" } else { word.name })
  }

  said
}

test text {
  0                         => "zero"
  13                        => "thirteen"
  40                        => "forty"
  99                        => "ninety-nine"
  100                       => "one hundred"
  1005                      => "one thousand and five"
  20_001                    => "twenty thousand and one"
  7886                      => "seven thousand eight hundred and eighty-six"
  2_000_300                 => "two million three hundred"
  9_000_000_000_000_000_010 => "nine quintillion and ten"
}
