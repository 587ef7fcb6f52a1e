# omr: an answer sheet track reader
This Stet package reads pencil-marked exam sheets. An examination board feeds the sheets past a line of light sensors, and you give the reader the sensors' bytes, in chunks of any size. For each sheet it returns the answers, the candidate's number, and the questions that a person has to review.

Bars that are printed down both edges tell the reader when each row of bubbles is passing, so the paper may tilt or change its speed. If it can't be sure of a sheet, it rejects the whole sheet and says why. The package comes with a simulator, and no real scanner has been tried.

## Read a stack of sheets
Make a program and add the package to it, where DIR is the folder that holds this README:

```sh
stet new marking tool empty
cd marking
stet add DIR board/omr
```

Put this in src/main.stet. It simulates three sheets of a quiz with four questions, and reads them.

```stet
import board/omr { Layout, Reader, Sheet }
import board/omr/simulator { Feed, Page, paper_brightness }

// The first ten rows hold the candidate's number, and the other four hold a question each.
fn quiz() -> Layout { Layout { ..Layout.numbered_a4(), rows: 14, blocks: [180] } }

fn filled_in(choices: [Int]) -> Page {
  var page = Page.new(quiz())
  for question, choice in choices { page.mark(question, choice) }
  page
}

fn scanned_stack() -> List<u8> {
  var neat = filled_in([2, 0, 4, 1])
  neat.mark_number("04729158")

  // This candidate marked two choices for question 1, and left out the last question.
  var undecided = filled_in([3, 3, 0])
  undecided.mark_number("12345674")
  undecided.mark(question: 1, choice: 4)

  // This sheet has lost one of its bars.
  var damaged = filled_in([1, 1, 1, 1])
  damaged.paint_bar(:left, damaged.row_top(2), paper_brightness)

  neat.scan(Feed { tilt: 1.0, noise: 20 }) + undecided.scan() + damaged.scan()
}

fn report(sheet: Sheet) {
  Console.print("sheet {sheet.number}, candidate {sheet.candidate_number() else "unknown"}")
  match sheet.outcome {
    :rejected(reason) => Console.print("  rejected: {reason}")
    :read(reading) => {
      Console.print("  answers: {reading.answers}")
      if reading.needs_person() { Console.print("  needs a person, to review {reading.reviews}") }
    }
  }
}

fn main() {
  var reader = Reader.new(quiz())
  for chunk in scanned_stack().chunks(4096) {
    for sheet in reader.push(chunk) { report(sheet) }
  }

  // A sheet that the input ended in comes back here, rejected.
  if reader.finish() is some(sheet) { report(sheet) }
}
```

`stet run src/main.stet` then prints:

```text
sheet 0, candidate 04729158
  answers: [marked(2), marked(0), marked(4), marked(1)]
sheet 1, candidate 12345674
  answers: [marked(3), too_close, marked(0), blank]
  needs a person, to review [1]
sheet 2, candidate unknown
  rejected: wrong number of bars: 13 left and 14 right
```

Sheets, questions and choices count from 0. To read a scanner's bytes from standard input, add `import io`, and begin the loop with `while io.read_stdin_chunk() is some(chunk)`. There's a longer example in demo/main.stet.

A board should take three precautions:
- **Compare the count of sheets with what was fed.** In a double feed, where one sheet lies under another, the hidden sheet can be lost with no warning.
- **Give every number a check digit.** A stray stroke in a blank column reads as a digit, and only a check digit can catch that.
- **Never issue a number whose digits are all the same.** A stroke along one row of an empty grid reads as such a number, and 00000000 passes the check.

## Words used here
| Word | Meaning |
|-|-|
| Line | One byte from every sensor, from 0 for black to 255 for white. Distances are counted in sensors. |
| Backing | The black surface behind the paper, which shows between sheets. |
| Track | The column of bars down one edge. Each row has a pair of bars, one on each track. |
| Darkness | 255 less the mean brightness of a whole bubble. |
| Firm, even | A firm mark has a darkness of about 200, where an erasure leaves about 70. An even mark is equally dark all over its bubble. |
| Stall | The paper stops, so the sensors see one strip of it again and again. |
| Lurch | The paper jumps ahead, so the sensors never see a strip of it. |
| Swing | The paper's speed keeps rising and falling smoothly. |
| Slip | A row goes by unsteadily, because of a stall, a lurch or a swing. |
| Tilt | One edge of the paper arrives before the other. At a tilt of a row, one track is a whole row ahead. |
| Smudge, rub | A smudge makes a bar longer, and a rub takes some of it away. Both are damage. |
| Lost bar, false bar | A lost bar can't be seen at all. A false bar is a dark patch on a track where none was printed. |
| Nick, trim | A nick is a small piece that's missing from the paper's side. A trim runs down the whole side. |
| Gap | The backing between two sheets, or the paper between two rows. |
| Fold | A dark line from edge to edge that lasts for less than the least gap between sheets. |
| Sound | A sound sheet has no damage or other fault of its own, however it's fed. |

## What comes back
A question is `:blank` if none of its bubbles is darker than a threshold. It's `:marked(choice)` if the darkest bubble leads every other by enough, and any other mark is then taken for an erasure. Otherwise it's `:too_close`, even if the rival is just under the threshold, and it's listed in `reviews`. `needs_person()` says whether a sheet has such a question, or a grid that gave no number.

Each column of the number grid is decided as a question is, from its ten bubbles. A reading's `candidate` is none if the layout has no grid, and is otherwise the first of these that fits. The first four hold each column's answer, and print like `incomplete (04-29158)`.

| `Candidate` | When |
|-|-|
| `:missing(columns)` | Every column is blank. |
| `:too_close(columns)` | Any column is too close. |
| `:incomplete(columns)` | Any column is blank. |
| `:failed_check(columns)` | The last column is a check digit, and Luhn's check fails. |
| `:number(text)` | Otherwise. It has every digit, including leading zeros and any check digit. |

A rejected sheet has no answers. Feed it again, or read it by hand if its bars are damaged. It often still has its number, in `rejected_candidate`. That's a whole number or none, and the sheet doesn't say why it has none. `candidate_number()` gives the number of any sheet, read or rejected.

| Rejection | Cause |
|-|-|
| `:wrong_bar_count` | Either edge has too few or too many bars. It holds both counts. |
| `:out_of_step` | One edge got two bars ahead of the other. |
| `:false_tilt` | The bars show another tilt than the paper's sideways drift does. |
| `:short_margin` | The first or last bars seem half a row or more too near the paper's end. They may be false, or the paper cut short. |
| `:slipped` | A slip or a steep tilt left an answer or a digit in doubt, the paper lurched while steeply tilted, or a bar is damaged or out of place. |
| `:stalled` | A row took more than `max_row_lines`. |
| `:folded` | A fold hid part of a row, or a sheet that shows no bars was fed too close to this one. |
| `:edges_lost` | The paper is torn, the wrong width, or partly off the sensors, or a trim left an answer in doubt. |
| `:dirty_sensors` | Dust could have changed an answer or a digit, or covers much of a track. Clean the sensors before you feed it again. A dark line that's ruled down the whole page looks the same. |
| `:cut_off` | The input ended in the middle of the sheet, or before the gap after it was complete. |

## Layouts and options
A `Layout` (core/layout.stet) says where the bars and bubbles are printed, and how deep the top and bottom margins are. A row may hold several questions, in blocks side by side, and questions count down one block and then the next. `Layout.a4()` has 200 questions, and `Layout.numbered_a4()` has 160 and a number of 8 digits.

A number grid takes the first ten rows, which stand for 0 to 9 from the top down. It has 1 to 20 columns, whose bubbles are the size of the questions' but needn't line up with them.

`Reader.new` refuses a layout that it couldn't read, with a `LayoutError` that says why. One is `:symmetric_tracks`: the tracks' distances from their edges have to differ by more than a bar's width, so that an upside-down sheet is rejected.

You can also give `Reader.new` these options.

| `Options` | Default | Meaning |
|-|-|-|
| `thresholds.mark` | 100 | An answer has to be darker than this. |
| `thresholds.lead` | 40 | It also has to be at least this much darker than every other choice. |
| `min_bar_lines` | 3 | Ink on a track for fewer lines is a speck. |
| `max_row_lines` | 128 | A row may take this many lines. Raise it for slow paper or long stalls. |
| `min_gap_lines` | 16 | This is the least gap between sheets. A sheet ends when less than a quarter of its width has been in view for this many lines running. |
| `is_always_upright` | false | Symmetric tracks are accepted. Set it only if no sheet can be fed upside down, since one would be read backward. |

## What's proved
These hold for any bytes, in any chunks, with any layout and options that `Reader.new` accepts. They're about the sheet as the reader measured it: a row is a pair of bars that it found, and a sheet is what went by between two gaps. They say nothing about a call that panics, which it would if an index, a sum or a row's length failed its check at run time.

- **Answers follow the rules above, with your thresholds.** A sheet that's read has one for each question, from that question's own bubbles, in the lines in which its own row's bars went by. A tie never has a winner.
- **Doubt is never guessed away.** After a slip or suspected damage, each bubble gets a least and a most darkness, and the rules are applied to the least. If the paper's darkness is between the two, the answer is right, or would be if a threshold were moved by 12, and a question with nothing above the threshold gets none. That still holds if the bubbles are further out, by up to an amount that's called the answer's firmness. An answer is never in doubt if each least and most differ by at most 12, and by less than `lead`.
- **Nothing that needs a person is left out.** `reviews` has exactly the questions that are too close, in order, and `needs_person()` is exactly as described.
- **A number is never filled in or corrected.** Even on a rejected sheet, each digit is decided from its own column in the first ten rows, no later line changes it, and any check has passed. No answer comes from those rows. A reading's `candidate` is the first in the table that fits.
- **A doubtful sheet is rejected.** That's one with the wrong count of bars on either edge, an answer or a digit in doubt, or a bar that was found to be certainly damaged. It's also one whose estimated error from dust, a trim and a tilt is more than the firmness that the reader kept.
- **Each sheet is returned once,** in its turn, by the call that it ends in. `finish` rejects one that hasn't ended. A sheet begins when half of its width is in view, and ends exactly when a gap has lasted for `min_gap_lines`.
- **Each byte is read once and in order,** however the input is cut. The vector code finds a line's edges and adds up darkness exactly.
- **Memory is bounded.** Between calls, the reader's lists hold less than a line of input, three more bytes for each sensor, twice `max_row_lines` lines of sums, the darkness of six rows and one grid, and one sheet's times, answers and digits, at most.
- **Two kinds of bad layout are refused.** One leaves no row for questions. In the other, a turned sheet's bars would fall on a track, and you haven't set `is_always_upright`.

## What's only tested
The proofs don't show that what the reader measured is what's on the paper, and a reader that rejected every sheet would satisfy them. So these are only tested:
- A sound sheet is read, through tilts, swings and stalls. An upside-down sheet is rejected, and so are the other bad layouts.
- The reader finds the bars, places the page through nicks, trims and steep tilts, and finds dust. It works out how much those may have changed, and keeps the least firmness to weigh that against.
- It takes each bubble from the right lines, and its least and most darkness hold after a slip or a rub.
- It notices a slip, a damaged or false bar, a false tilt, a short margin and a fold in a row. If it puts short bars in the first or last row down to a speed-up, it checks the margin to rule out a rub.
- Answers and digits don't slide onto other rows when the count of bars is right.
- The rejected sheets that should have a number do, and the others don't.
- Other chunks, or other sheets around it, give a sheet the very same result.

The tests use simulated sheets with random marks, feeds, damage, nicks and dust, as well as junk bytes and plain versions of the vector code. Run `stet prove --thorough` and `stet test --thorough --scripts` to check it all.

## Limits
What these say of questions and answers goes for a grid's columns and digits too.

### What it needs
- The backing has to be black, and at least `min_gap_lines` of it have to show after each sheet, even the last. Sheets that are closer come back as one, which changes the numbers of later sheets.
- Paper has to read 159 or more, and bars should read 85 or less. Bars of up to 95 are seen, but from 92 a tilted sheet is often rejected, and noise brings that lower. At 85 none was rejected, even with noise of 10.
- A bar should take about 15 lines or more. Faster paper is still read, and may be misread, unless you raise `min_bar_lines` to reject it.

### What it copes with
A sheet that's read has the answers that are on its paper, except as "What it can't see" says. A question may go either way if a change of 20 in its darkest bubble, or in that bubble's lead, would alter its answer.

- **Tilt.** One edge may lead by just under a row (1.5° on the A4 form), if the speed changes by no more than about 5% from a bar to the next gap. Any marks are read up to a slope of `bar_height / (5 * bar_width + 2.5 * bubble_width)`, which the A4 form never comes near. That's 5° with bars of 40 by 20 and bubbles 12 wide. Past it firm marks are still read, and a sheet with an answer that the blur could change is `:slipped`. A very short layout, such as one or two rows of the A4 form, may only be tilted by less than half a row. That's one on which a row of tilt would move the paper sideways by about 2 sensors or less.
- **Margins.** Paper may be cut short by a quarter of a row, or have a corner folded under. A sound sheet can be `:short_margin` if it hurried through a margin, by about half a row on the A4 form. A swing or a smooth change of speed can do that if a margin is about as long as the track, and rarely if it's a fifth as long. On a layout of one or two rows, so can a stall in a row, or a cut of a quarter of a row. On a narrow form, so can a very long stall in the last row of a tilted sheet, such as 800 lines, even if `max_row_lines` allows it.
- **Nicks and trims.** A nick or pencil at the paper's edge is passed over. If the paper is trimmed or too wide, its bars show where the bubbles are. If they show that late, because the first are smudged or the tilt is steep, the sheet is `:edges_lost` unless its marks are firm enough. A nick at the paper's very top counts as a trim. So, rarely, does one on a tilted form that a row of tilt stretches by a sensor or more, which isn't so of the A4 form. Narrow bars may be missed if the trim is more than half their width, or less at a steep tilt.
- **Dust.** A sensor is dusty if it stays at 128 or more on the backing, or under 159 on the paper, from just before a sheet to the end of its gap. Each one over a bubble may move its darkness by 255 / `bubble_width`, and the sheet is read only if every answer would outlast that. On the A4 form, firm marks and clean bubbles outlast 4 dusty sensors to a bubble, or 5 light ones. Dust between the bubbles does no harm, unless a tilted sheet drifts under it.
- **Folds.** A fold that takes the paper out of view does no harm in a margin or between rows. It rejects the sheet if it touches a row, however thin it is. A tilted fold may leave the paper in view, and then counts like any other darkness on the tracks and bubbles.
- **Stalls.** Those between rows do no harm, except in some swings. Within a row, even marks are read through stalls and changes of speed if the tilt is under about half a bar (0.4°). The sheet may still be rejected for two stalls in one row, or rarely for a mark that's close to a threshold at nearly that tilt. So it may for a slip that looks like a rub: a lurch beside a stall, a sudden change of speed of more than a quarter at the first or last row, or a swing on a layout of fewer than six rows.
- **A brief speed-up.** At those tilts, an A4 sheet with firm, even marks and clean bubbles is read through one of up to a quarter, in any row. In a margin it may last for nearly two rows.
- **Lurches.** What the sensors missed may be white or black, so the sheet is read only if its answers hold either way. At 20 lines to a bar, firm marks and clean bubbles outlast a lurch of about 6 lines. Faint marks, erasures and double marks often don't outlast one of 3. A lurch beside a row may reject a tilted sheet with uneven marks there. One of more than about a bar can look like a false pair of bars, and then rejects the sheet whatever its marks.
- **Swings.** With even marks and under half a bar of tilt, the speed may swing by 40% either way, if the swing takes three rows or more to repeat. One that repeats about every row or every two can look like rubbed bars, and may reject the sheet. So may a slow swing with stalls between rows: about 1 A4 sheet in 1,000 with one stall, and up to 1 in 20 with stalls in half of the gaps. So, more rarely, may a strong swing with a stall in the first or last row.
- **Slips with uneven marks.** The bars show that a row slipped, but not which of its lines did. If a bubble's least and most darkness reach more than 12 past a threshold that decides an answer, the sheet is `:slipped`, which is common with uneven marks. A slip never sends a clear answer to review. Past about two thirds of a bar of tilt (0.5°), a change of speed of more than a quarter rejects the sheet whatever its marks.
- **Damaged bars.** A smudge or a rub makes the sheet `:slipped`, even if that row is blank. So does any row that may be a false pair between two others, even if the rollers stalled on it. Where a slip would give the same bars, as at the margins, the sheet is read only if its answers hold either way. Pencil that's beside a track, or doesn't move a bar's ends, does no harm.

### What it can't see
Most of these can give a wrong result with no warning. Where only damage and a slip together would explain a scan, the bars are taken to be sound.

**Slips**
- A slip only shows if a bar takes 2 lines and a twentieth more than the gaps beside it, or that much less than all its neighbors. In the first and last rows it's 2 lines and a twelfth. At 20 lines to a bar, that's 3 or 4 lines, and rounding can hide one more. Gaps that are a fifth as tall as the bars hide up to about 6. A smaller slip, or a lurch that takes only that little from the end of a bar, can change an uneven mark by about 9 for each line.
- A stall of up to about 15 lines can hide in a row whose neighbors were slowed too. A longer one can hide in a first or last row, which has only one neighbor, or in a layout of one row.
- A swing that repeats about once a row, or faster, doesn't show. If it's strong, it can change an uneven mark by more than 20.
- A short second stall in the top or bottom of a tilted row can make an uneven mark look just like an even one.

**Damaged bars**
- Damage only shows if it moves the end of a bar by 2 lines and a twentieth of a bar. That's 3 lines in 20, and rounding can hide one more. A smudge in the margin or beside a stall has to be as long as a slip that shows. Less can change a mark by about 9 for each line.
- A swing hides about as many more lines of damage or of a lurch as it makes the bars within six rows differ by, and so may a lurch that's that near. A stall in the same row can hide a rub or a lurch of any size, and so can two or more stalls within three rows.
- If both bars of the first or last row are rubbed at their outer ends and smudged at their inner ones, only the longer margin tells that from a speed-up. Paper that's cut short there, a stall in that margin or a change of speed can hide a smudge of up to 5 lines in 20.
- Some damage to both edges looks like stalls between rows. It does if both bars of the first or last row have moved less than half a row toward the margin. It also does if both bars are rubbed in a layout's only row, or in so many rows that there aren't three sound ones together.

**A lost bar together with a false one**

If this goes unseen, the answers between the two slide by one question. In a grid the digits change by one, which only a check digit can catch, and not always.
- It can go unseen on one edge of a very short layout, if the sheet is tilted by more than half a row.
- A false pair in a margin can be hidden by a stall there, or by a change of speed. For a pair that's one row out on an A4 sheet, that takes paper that's about an eighth faster somewhere than in the margin, or a swing of more than 10%. Less will do on a layout with fewer rows or longer margins, where other damaged bars can pass for the slip. One or two rows can't always show their speed well enough, even on a steady feed.
- A false pair between two rows can be hidden, rarely, by a swing or several stalls.
- In those cases a rejected sheet's number has the slid digits too. So may it if a lurch skipped a whole row of the grid, or the first pair is lost in a swing, and a false bar further down seems to make up the count.

**The paper and the sensors**
- A thick stroke or a tilted fold along a row of the grid marks that digit in every column that's otherwise blank.
- A tilted page that's also nicked or trimmed is only placed to within a sensor or so. That can change an off-center mark by more than 20, if the bubbles are less than 12 wide.
- If the paper is trimmed on one side and as much too wide on the other, its print is taken to be in the usual place.
- A sensor may be taken for clean if it reads under 128 on the backing and 159 or more on the paper, even once each. So dust that comes or goes during a sheet, or only dims a sensor, changes the bubbles under it.
- Light dust can pass for paper. On three sensors side by side, beside the paper, it rejects every sheet as `:edges_lost`. On a tilted sheet it can make a short margin look long enough, even if it's between the bubbles.
- A sound sheet can seem dusty if its last corner is still in view when its gap ends, and it has drifted by half of its width. That takes a long, steeply tilted form, and raising `min_gap_lines` mends it.

**The count of sheets**
- A double feed can come back as one sheet that's read, since a margin that's too long is taken for a stall.
- A fold that lasts for `min_gap_lines`, as it may if the rollers stall on it, makes two sheets of one.
- Light dust on a quarter of the paper's width hides the gaps between sheets, which then come back as one rejected sheet. So may two specks that are far apart, if they came after the sheet began or the input begins with the paper.

### When a rejected sheet has no number
A sheet usually keeps its number if its only trouble is more than six rows below the grid. That trouble may be one stall, fold or slip, a damaged bar, a false bar between two rows, or a bar that only one edge has lost. It has no number in these cases:
- The layout has no grid, or the grid is missing, too close or incomplete, or fails its check.
- Dust, a trim or a steep tilt leaves any of its answers or digits in doubt.
- A fold or too long a stall is in one of the grid's rows, or a slip leaves a column in doubt. Trouble in the next six rows may cost the number too.
- The bars can't show that the grid's rows are in place. That's so if a margin is too short, the tilt is false, a spare bar can't be found below the grid, or both edges are short of bars, not counting false ones. So a fold that hides a bar on both edges, or joins two, costs the number.
- Two sheets came back as one, unless one of them shows no bars.
- A long fold or the end of the input took the sheet's foot.

Trouble that's far below the grid may still cost the number in these cases:
- A bar is scratched in two. More often than not, that costs it.
- A thin fold near the paper's foot passes for a pair of bars on a tilted sheet. On a form with wide gaps, a fold between two rows rarely does the same.
- A fold hides one edge's bar or spoils the last row's, on a sheet that also stalled above the grid or between its rows.
- A thick fold is in a strong swing, or at a steep tilt on a form with narrow bars or margins.

### Memory and speed
For the A4 form, the reader keeps about four rows of sums, in 14 to 23 KB. A grid adds a sum to each line for each of its columns.

On one core of a Xeon server, test/exam_day.stet reads 5,000 A4 sheets (22 GB, from memory) in about 4 seconds. A grid of 20 columns takes about a third longer, and finding a rejected sheet's number adds up to a twentieth. A sheet in a strong swing takes about five times as long as a steady one. A form that a row of tilt stretches by a sensor or more takes about a third longer, and over twice as long at a tilt of 4°.
