// What the reader says about a sheet.

must only panic explicitly

import ./candidate { Candidate }
import ./marks { Answer }

// Sheets are numbered from 0 in the order that they went by, rejected ones included.
pub data Sheet {
  number: Size,
  outcome: Outcome,
  // The candidate's whole number, if the sheet is rejected and the reader could still tell it.
  rejected_candidate: Text? = none,
}

// Whose sheet it is, if the reader could tell.
pub fn Sheet.candidate_number(self) -> Text? {
  claim if @outcome is :read(reading) {
    if reading.candidate is some(:number(number)) { result == number } else { result is none }
  } else {
    result == @rejected_candidate
  }

  match @outcome {
    :read(reading) => if reading.candidate is some(:number(number)) { number } else { none }
    :rejected(_) => @rejected_candidate
  }
}

// A rejected sheet has no answers at all.
pub type Outcome = read(Reading) | rejected(Rejection)

pub type Reading {
  // One for each question.
  pub readonly answers: List<Answer>,
  // The questions that a person has to look at, in order.
  pub readonly reviews: List<Size>,
  // The candidate's number, or why there isn't one. It's none if the layout has no grid.
  pub readonly candidate: Candidate?,
}
  claim every question in 0..@answers.size {
    @reviews.has(question) == (@answers[question] is :too_close)
  }

  // It lists only real questions, each once, in order.
  claim every question in @reviews { question < @answers.size }
  claim every later, question in @reviews {
    every earlier in 0..later { @reviews[earlier] < question }
  }

Reading is Equal

pub fn Reading.new(take answers: List<Answer>, take candidate: Candidate? = none) -> Reading {
  claim result.answers == old answers and result.candidate == old candidate

  var reviews = List<Size>()
  for question, answer in answers {
    if answer is :too_close { reviews.push(question) }
  }

  Reading { answers, reviews, candidate }
}

// Whether a person has to look at the sheet, for a question or for its number.
pub fn Reading.needs_person(self) -> Bool {
  claim result
    == (@answers.has(:too_close)
      or @candidate is some(:missing(_) | :too_close(_) | :incomplete(_) | :failed_check(_)))

  prove if @reviews.first() is some(question) { @answers[question] is :too_close }
  not @reviews.is_empty() or (@candidate is some(verdict) and verdict is not :number(_))
}

pub data BarCounts { left: Size, right: Size }

pub type Rejection =
  | wrong_bar_count(BarCounts)
  | out_of_step
  | false_tilt
  | short_margin
  | slipped
  | stalled
  | folded
  | edges_lost
  | cut_off
  | dirty_sensors

Rejection is Shown {
  fn text(self) -> Text {
    match self {
      :wrong_bar_count(bars) => "wrong number of bars: {bars.left} left and {bars.right} right"
      :out_of_step => "one edge got two bars ahead, from too much tilt or a false bar"
      :false_tilt => "the bars show another tilt than the paper's, so one may be false"
      :short_margin => "the first or last bars are too near the paper's end, so they may be false"
      :slipped => "a slip, a steep tilt or a damaged bar left a row in doubt"
      :stalled => "a row took more than max_row_lines to go by"
      :folded => "a fold hid part of a row, or two sheets were fed too close together"
      :edges_lost => "the paper is torn, the wrong width, or partly off the sensors"
      :cut_off => "the input ended in the middle of the sheet"
      :dirty_sensors => "the sensors are dirty, so clean them before feeding it again"
    }
  }
}
