// Decides whose sheet it is, from what the columns of its number grid hold.

must only panic explicitly

import ./layout { digit_rows }
import ./marks { Answer }

// The verdict on a number grid. Without a number, a person has to look at the sheet, and is told
// what each column held, from left to right. There, `:marked` holds a digit.
pub type Candidate =
  | missing(List<Answer>)
  | too_close(List<Answer>)
  | incomplete(List<Answer>)
  | failed_check(List<Answer>)
  // It has a digit for every column, including leading zeros and any check digit.
  | number(Text)

Candidate is Shown {
  fn text(self) -> Text {
    match self {
      :missing(columns) => "missing ({symbols(columns)})"
      :too_close(columns) => "too close ({symbols(columns)})"
      :incomplete(columns) => "incomplete ({symbols(columns)})"
      :failed_check(columns) => "failed check ({symbols(columns)})"
      :number(number) => number
    }
  }
}

fn symbols(columns: [Answer]) -> Text {
  var text = ""
  for column in columns {
    match column {
      :marked(digit) => text.add_int(digit)
      :blank => text.push('-')
      :too_close => text.push('?')
    }
  }

  text
}

type Digit = Int where 0 <= it < digit_rows

pub fn identify(columns: [Answer], has_check_digit: Bool) -> Candidate {
  claim result.is_verdict_on(columns, has_check_digit)

  // Nothing is guessed, filled in or corrected, so nobody gets a number that they didn't mark.
  claim if result is :number(number) { spells(number, columns) }

  if columns.all(column => column is :blank) { return :missing(columns) }
  if columns.has(:too_close) { return :too_close(columns) }
  if columns.has(:blank) { return :incomplete(columns) }
  if has_check_digit and not passes_check(columns) { return :failed_check(columns) }
  :number(Text.of(columns.map(column => Ascii('0' + digit_in(column)))))
}

fn digit_in(column: Answer) -> Digit {
  :marked(row) = column else panic("the column is neither blank nor too close")
  Digit.of(row) else panic("a column has ten bubbles")
}

// Luhn's check, for which the last digit is the check digit.
fn passes_check(columns: [Answer]) -> Bool {
  claim result == (luhn_total(columns) % 10 == 0)

  var total = 0
  for at, column in columns {
    invariant total == range_list(0, at).sum(done => luhn_term(columns, done))

    digit = digit_in(column)
    weighted = if (columns.size - at) % 2 == 0 { 2 * digit } else { digit }
    total += if weighted > 9 { weighted - 9 } else { weighted }
  }

  total % 10 == 0
}

// Whether it's the first verdict that fits, and gives just what the columns held.
pub spec fn Candidate.is_verdict_on(self, columns: [Answer], has_check_digit: Bool) -> Bool {
  if every column in columns { column is :blank } {
    self is :missing(held) and held == columns
  } else if any column in columns { column is :too_close } {
    self is :too_close(held) and held == columns
  } else if any column in columns { column is :blank } {
    self is :incomplete(held) and held == columns
  } else if has_check_digit and luhn_total(columns) % 10 != 0 {
    self is :failed_check(held) and held == columns
  } else {
    self is :number(number) and spells(number, columns)
  }
}

// Whether each character is the digit that's marked in its own column.
pub spec fn spells(number: Str, columns: [Answer]) -> Bool {
  number.size == columns.size and every at, column in columns {
    column is :marked(digit) and digit <= 9 and number.bytes[at] == '0' + digit
  }
}

spec fn luhn_total(columns: [Answer]) -> Int {
  range_list(0, columns.size).sum(at => luhn_term(columns, at))
}

spec fn luhn_term(columns: [Answer], at: Int) -> Int {
  some(:marked(digit)) = columns.get(at) else return 0
  from_check_digit = columns.size - 1 - at
  if from_check_digit % 2 == 1 { [0, 2, 4, 6, 8, 1, 3, 5, 7, 9].get(digit) else 0 } else { digit }
}
