// Random candidates, feeds and damage. The right answers come from what was drawn on the page, and
// never from the reader's own code.
import omr { Answer, Outcome }
import random
import ../core/samples { small_page }
import ../simulator { Feed, Page, Side, Stall, ink_brightness, paper_brightness }
import ./drawing { between }
import ./feeding { read }

type Script { page: Page, answers: List<Answer> }

fn random_script(edit rng: random.Rng) -> Script {
  var page = small_page(), answers = List<Answer>()
  for question in 0..12 {
    choice = rng.below(4)
    other = (choice + rng.between(1, 3)) % 4
    if rng.chance(0.5) { page.mark(question, other, u8(rng.between(40, 85))) }
    match rng.below(5) {
      0 => answers.push(:blank)
      1 => {
        page.mark(question, choice, 200)
        page.mark(question, other, u8(rng.between(190, 210)))
        answers.push(:too_close)
      }
      else => {
        page.mark(question, choice, u8(rng.between(170, 230)))
        answers.push(:marked(choice))
      }
    }
  }

  Script { page, answers }
}

// On the small page, a tilt of 4.6 degrees is a bar's height, and 9.2 is a row.
fn random_feed(edit rng: random.Rng, max_tilt: F64, max_wobble: F64, stalls: Size) -> Feed {
  Feed {
    tilt: between(edit rng, -max_tilt, max_tilt),
    shift: rng.between(-6, 6),
    first_speed: between(edit rng, 0.7, 1.4),
    last_speed: between(edit rng, 0.7, 1.4),
    wobble: between(edit rng, 0.0, max_wobble),
    stalls: List.filled_by(stalls, _ => Stall { at: rng.below(180), lines: rng.below(25) }),
    noise: 15,
    seed: rng.below(1000),
  }
}

fn is_right(outcome: Outcome, script: Script) -> Bool {
  outcome is :read(reading) and reading.answers == script.answers
}

// The stalls are in different rows. Two in one row may be rejected, and the rough feeds try those.
fn with_swings_and_stalls(seed: Int) -> (Script, Feed) {
  var rng = random.new(seed)
  script = random_script(edit rng)
  var feed = random_feed(edit rng, 1.5, 0.4, 0)
  for top in [0, 60, 120] {
    feed.stalls.push(Stall { at: top + rng.below(40), lines: rng.below(70) })
  }

  (script, feed)
}

fn is_read_through_swings_and_stalls(seed: Int) -> Bool {
  (script, feed) = with_swings_and_stalls(seed)
  is_right(read(script.page, feed), script)
}

// A sound sheet may be rejected if a stall lengthens the gap that would show its swing, as
// README.md says. That takes both, so the sheet has to be read without the swing, and without that
// stall.
fn is_rejected_for_a_hidden_swing(seed: Int) -> Bool {
  (script, feed) = with_swings_and_stalls(seed)
  read(script.page, feed) == :rejected(:slipped)
    and is_right(read(script.page, Feed { ..feed, wobble: 0.0 }), script)
    and feed.stalls.filter(is_between_rows).any(stall => {
      stalls = feed.stalls.filter(other => other != stall)
      is_right(read(script.page, Feed { ..feed, stalls }), script)
    })
}

// On either edge, which the tilt moves by up to 2.
fn is_between_rows(stall: Stall) -> Bool {
  [36, 60, 84, 108, 132].any(top => top - 2 <= stall.at <= top + 12 + 2)
}

test "a slightly tilted sheet is read through swings and stalls" (seed: Int) {
  expect is_read_through_swings_and_stalls(seed) or is_rejected_for_a_hidden_swing(seed)
}

test "a stall between rows can hide a swing, and leave the bars that a rub would" {
  expect is_rejected_for_a_hidden_swing(each(1918, 4253, 29474))
}

test "a quick first row isn't taken for a rubbed one, though a stall lengthens its margin" {
  expect is_read_through_swings_and_stalls(22993)
}

test "the quick part of a swing isn't a sudden lurch, though stalls make the rest look steady" {
  expect is_read_through_swings_and_stalls(each(173, 2828, 20320))
}

test "a swing's slowest bar isn't taken for a stall, though the times are rounded" {
  expect is_read_through_swings_and_stalls(each(2719, 24553))
}

test "a row between two equal stalls isn't taken for a false one" {
  expect is_read_through_swings_and_stalls(each(4933, 20548))
}

fn is_read_while_steep(seed: Int) -> Bool {
  var rng = random.new(seed)
  script = random_script(edit rng)
  is_right(read(script.page, random_feed(edit rng, 6.0, 0.03, 0)), script)
}

test "a steeply tilted sheet is read while its speed changes smoothly" (seed: Int) {
  expect is_read_while_steep(seed)
}

test "the quickest end of a steeply tilted sheet isn't taken for a lurch" {
  expect is_read_while_steep(-73973231027)
}

test "however rough the feed, a sheet is read correctly or rejected" (seed: Int) {
  var rng = random.new(seed)
  script = random_script(edit rng)
  outcome = read(script.page, random_feed(edit rng, 11.0, 0.6, rng.below(6)))
  expect outcome is :rejected(_) or is_right(outcome, script)
}

test "a hidden bar and a false one never slide the answers" (seed: Int) {
  var rng = random.new(seed)
  var script = random_script(edit rng)
  script.page.paint_bar(Side.all[rng.below(2)], script.page.row_top(rng.below(6)), paper_brightness)
  script.page.paint_bar(Side.all[rng.below(2)], rng.below(170), ink_brightness)
  outcome = read(script.page, random_feed(edit rng, 7.0, 0.2, 0))
  expect outcome is :rejected(_) or is_right(outcome, script)
}
