import ./samples { day }

test amount {
  0, :pounds     => "zero pounds"
  0.01, :pounds  => "one penny"
  1, :dollars    => "one dollar"
  1.01, :euros   => "one euro and one cent"
  105.5, :pounds => "one hundred and five pounds and fifty pence"
}

test percent {
  0      => "zero percent"
  2.5    => "two point five percent"
  0.0105 => "zero point zero one zero five percent"
  100    => "one hundred percent"
}

test hours {
  1     => "one hour"
  22.05 => "twenty-two point zero five hours"
}

test year {
  999  => "nine hundred and ninety-nine"
  1900 => "nineteen hundred"
  1905 => "nineteen oh five"
  1988 => "nineteen eighty-eight"
  2000 => "two thousand"
  2009 => "two thousand and nine"
  2010 => "twenty ten"
}

test date {
  day("2027-01-08") => "the eighth of January twenty twenty-seven"
  day("2020-02-20") => "the twentieth of February twenty twenty"
  day("1999-06-22") => "the twenty-second of June nineteen ninety-nine"
  day("2001-09-30") => "the thirtieth of September two thousand and one"
  day("2012-12-31") => "the thirty-first of December twenty twelve"
}
