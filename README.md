# omr: an answer sheet track reader
Reads pencil-marked exam sheets from the raw bytes of a line of light sensors. Printed bars down both edges say when each row is passing, so the paper may speed up, stall or tilt. You push bytes in chunks of any size, and get back each sheet's answers, its candidate's number if the form has a grid for one, and the questions that a person has to review. A sheet that's rejected still comes with its number, if the reader can tell it.

## Use it
Add the package with `stet add DIR board/omr`, where DIR is this folder. This program reads a scanner's bytes from standard input:

```stet
import io
import board/omr { Layout, Reader, Sheet }

fn report(sheet: Sheet) {
  match sheet.outcome {
    :rejected(reason) => {
      Console.print("sheet {sheet.number} is rejected: {reason}")
      if sheet.candidate_number() is some(number) { Console.print("candidate {number}") }
    }
    :read(reading) => {
      Console.print("sheet {sheet.number}: {reading.answers}")
      match reading.candidate {
        some(:number(number)) => Console.print("candidate {number}")
        some(verdict) => Console.print("no number: {verdict}")
        none => {}  // The layout has no grid.
      }

      if reading.needs_person() { Console.print("needs a person, with questions {reading.reviews}") }
    }
  }
}

fn main() {
  var reader = Reader.new(Layout.numbered_a4())
  while io.read_stdin_chunk() is some(chunk) {
    for sheet in reader.push(chunk) { report(sheet) }
  }

  // A sheet that the input ended in comes back here, rejected.
  if reader.finish() is some(sheet) { report(sheet) }
}
```

With no scanner, this one writes a sheet's bytes for it:

```stet
import board/omr { Layout }
import board/omr/simulator { Feed, Page }

fn main() {
  var page = Page.new(Layout.numbered_a4())
  page.mark_number("04729158")
  page.mark_digit(column: 0, digit: 9, darkness: 70)  // An erasure.
  page.mark(question: 0, choice: 2)
  Stdout.write(page.scan(Feed { tilt: 1.0, last_speed: 1.3, noise: 20 }))
}
```

The demo has whole and incomplete numbers, an erasure, a double mark, a stall, a missing bar, and a folded sheet that's rejected with its number. Build it with `stet build demo/main.stet -o tmp/demo`, and run tmp/demo.

## Input
Each scan line is a byte for every sensor, from 0 for black to 255 for white. The backing is black, and at least `min_gap_lines` of it have to show after each sheet, even the last. Sheets that are fed closer than that come back as one, which changes the numbers of later sheets. Paper has to read 159 or more, and bars 95 or less.

A `Layout` (core/layout.stet) says where the bars and bubbles are printed, and gives the margins above the first bar and below the last. The two tracks' distances from their edges have to differ by more than a bar's width, as in `Layout.a4()`, so that a sheet that's fed upside down is rejected. Otherwise `Reader.new` fails with `:symmetric_tracks`.

A layout may have a number grid, such as `grid: Grid { first_column: 300, pitch: 56, columns: 8, has_check_digit: true }`. That one makes `Layout.numbered_a4()`, with 160 questions, out of `Layout.a4()`, with 200. A grid takes the first ten of the layout's rows, which stand for 0 to 9 from the top down, and questions count down the remaining rows of one block and then the next. It has 1 to 20 columns, whose bubbles are the size of the questions' but needn't line up with them. `Reader.new` refuses a bad one with `:no_question_rows`, `:grid_overlaps`, `:grid_beyond_bars` or `:only_check_digit`.

| `Options` | Default | Meaning |
|-|-|-|
| `thresholds.mark` | 100 | An answer has to be darker than this. Darkness is 255 less the mean brightness of the whole bubble. |
| `thresholds.lead` | 40 | It also has to be at least this much darker than every other choice. |
| `min_bar_lines` | 3 | Ink on a track for fewer lines is a speck. |
| `max_row_lines` | 128 | The longest that a row may take. Raise it for slow paper or long stalls. |
| `min_gap_lines` | 16 | A sheet ends when less than a quarter of its width has been in view for this many lines running. A shorter break is a fold. |
| `is_always_upright` | false | Accepts a layout with symmetric tracks. Set it only if no sheet can be fed upside down, since one would be read backward. |

## Output
Sheets, questions and choices count from 0. An answer is `:marked(choice)`, `:blank` or `:too_close`, and `reviews` lists the questions that are too close. `needs_person()` says whether a sheet that's read has one of those, or a grid that gave no number. A rejected sheet has no answers, and should be fed again or read by hand. Feeding it again won't mend a smudged or rubbed bar, so such a sheet may have to be read by hand.

| Rejection | Cause |
|-|-|
| `:wrong_bar_count` | Either edge has too few or too many bars. It holds both counts. |
| `:out_of_step` | One edge got two bars ahead of the other. |
| `:false_tilt` | The bars show another tilt than the paper's sideways drift does. |
| `:short_margin` | The first or last bars are half a row or more too near the paper's end. They're false, or the paper is cut short. |
| `:slipped` | A slip or a steep tilt left an answer or a column in doubt, the paper lurched while steeply tilted, or a bar is smudged, rubbed or out of place. |
| `:stalled` | A row took more than `max_row_lines`. |
| `:folded` | A fold hid part of a row, or a sheet that shows no bars was fed too close to this one. |
| `:edges_lost` | The paper is torn, the wrong width, or partly off the sensors, or a trim left an answer in doubt. |
| `:dirty_sensors` | Dust on the sensors could have changed an answer or a digit, or covers much of a track. A dark line that's ruled down the whole page looks the same. Clean the sensors, since feeding it again won't help. |
| `:cut_off` | The input ended in the middle of the sheet, or before the gap after it was complete. |

Each column of a grid is decided as a question is, from its ten bubbles. `candidate` is none if the layout has no grid, and otherwise the first of these that fits. The first four hold an `Answer` for each column, in which `:marked` has the digit, and print like `incomplete (04-29158)`.

| `Candidate` | When |
|-|-|
| `:missing(columns)` | Every column is blank. |
| `:too_close(columns)` | Any column is too close. |
| `:incomplete(columns)` | Any column is blank. |
| `:failed_check(columns)` | The last column is a check digit, and Luhn's check fails. |
| `:number(text)` | Otherwise. It has every column's digit, including leading zeros and any check digit. |

Never issue a number whose digits are all the same. It's still a number to the reader, and a stroke along one row of an empty grid reads as one.

### Whose sheet was rejected
`sheet.candidate_number()` gives any sheet's whole number, or none, whether it was read or rejected. A rejected sheet keeps it in `rejected_candidate`, and doesn't say why it has none, or what its columns held.

If a sheet's only trouble is one stall, or one fold that's shorter than `min_gap_lines`, more than six rows below the grid, it has the number that it would have had without it, unless the fold takes a bar from both edges. So has one with a slip, a damaged bar, a false bar between two rows, or a bar that only one edge has lost down there. It has no number if:
- the layout has no grid, or the grid is missing, too close or incomplete, or fails its check
- dust, a trim or a steep tilt leaves any of its answers or digits in doubt
- a fold or too long a stall is in one of the grid's rows, or a slip leaves a column in doubt. Trouble in the next six rows may cost the number too.
- the bars can't show that the grid's rows are in place, since the digits might then have slid. That's so if a margin is too short, the tilt is false, a spare bar can't be found below the grid, or both edges are short of bars, not counting false ones. A fold that hides a bar on both edges, or joins two, costs the number for that reason. It's also so for two sheets that come back as one, and if a longer fold or the end of the input took the sheet's foot.

A fold can also cost the number in a few rare cases. One is a fold that hides one edge's bar or spoils the last row's, on a sheet that also stalled above the grid or between its rows, since that stall looks like a lost row. The others are a thick fold in a strong swing, or at a steep tilt on a form with narrow bars or margins.

## What it copes with
What this section and the next say of questions and answers goes for a grid's columns and digits too.

A sheet that's read has the answers that are on its paper, even if its marks are uneven or a bar is damaged. A question may go either way only if a change of 20 in its darkest bubble, or in that bubble's lead, would alter its answer. That needs about 15 scan lines to a bar, since with fewer, one line is too much of a bubble. Faster paper is still read, and may be misread, unless you raise `min_bar_lines` to reject it.

- **Tilt:** one edge may lead by just under a row (1.5° on the A4 layout), if the speed changes smoothly: by up to about 5% from a bar to the next gap. On a form that allows a steep tilt, the line crosses each bar and bubble at a slant, which blurs them. Any marks are read while the tilt's slope is at most `bar_height / (5 * bar_width + 2.5 * bubble_width)`. That's 5° with bars of 40 by 20 and bubbles 12 wide, and the A4 form never comes near it. Past that, firm marks are still read, and a sheet with an answer that the blur could change is `:slipped`. A very short layout may only be tilted by less than half a row. That's one in which a row of tilt would move the paper sideways by about 2 sensors or less from its first row to its last, such as one or two rows of the A4 form.
- **Margins:** paper that's cut short by up to a quarter of a row is read, and so is a corner that's folded under. A sound sheet is only `:short_margin` if it hurried through a margin by more than its bars give reason to expect. That takes a jump of about half a row on the A4 layout. A smooth change of speed or a swing can do it if a margin is about as long as the track, or longer, and rarely if it's a fifth as long. On a layout of one or two rows, so can a stall in a row, or a cut of a quarter of a row.
- **Nicks and trims:** a nick or pencil at the paper's edge is passed over, however shallow. If the paper is trimmed or too wide, its bars show where the bubbles are. If they show that late, because the first are smudged or the tilt is steep, the sheet is read only if its marks are firm enough, and is otherwise `:edges_lost`. A nick that begins at the paper's top counts as a trim. So, rarely, does one on a tilted form whose row of tilt stretches the paper by a sensor or more, which the A4 form's doesn't. Narrow bars may be missed if the trim is more than half their width, or less at a steep tilt.
- **Dust:** a sensor is dusty if it stays at 128 or more on the bare backing, or under 159 on the paper, from just before a sheet to the end of its gap. Each one over a bubble may have moved its darkness by 255 / `bubble_width`, which is 11 on the A4 form. The sheet is read only if every answer and digit would outlast that, as firm marks and clean bubbles do with up to 7 dusty sensors to a bubble. Dust between the bubbles does no harm, unless a tilted sheet drifts under it.
- **Folds:** a dark line from edge to edge that lasts for less than `min_gap_lines` is part of the sheet. If it takes the paper out of view, it does no harm in a margin or between rows, and rejects the sheet in a row. A tilted one may leave the paper in view, and then counts like any other darkness on the tracks and bubbles that it crosses.
- **Stalls between rows** do no harm, except in some swings, as below.
- **Slips in a row:** with evenly filled bubbles, stalls and changes of speed are read through if one edge leads by less than about half a bar (0.4°). Two stalls in one row may still reject the sheet. So, rarely, may an even mark that's close to a threshold, if the tilt is near that limit. So may a slip that looks like a rubbed bar: a sudden lurch beside a stall, a sudden change of speed of more than a quarter at the first or last row, or a swing on a layout of fewer than six rows.
- **A brief speed-up** of up to a quarter is read through in any row of an A4 sheet, at those tilts, if the marks are firm and even and the other bubbles are clean. In a margin it may last for nearly two rows.
- **Sudden lurches:** if the paper jumps over part of a row, what the sensors missed may be white or black. The sheet is read only if its answers hold either way. At 20 lines to a bar, firm marks and clean bubbles outlast a jump of about 6 lines, and faint marks, erasures and double marks often don't outlast one of 3. A jump beside a row makes that row look slow, and may reject a tilted sheet with uneven marks there. A jump of more than about a bar can look like a false pair of bars, and then rejects the sheet whatever its marks.
- **Swings:** under those terms, the speed may swing by 40% either way, if the swing takes three rows or more to repeat. A swing that repeats about every row or every two can look like rubbed bars, and may reject the sheet. So may a slow swing together with stalls between rows: about 1 A4 sheet in 1,000 with one stall, and up to 1 in 20 with stalls in half of the gaps. So, more rarely, may a strong swing with a stall in the first or last row.
- **When a slip rejects a sheet:** the bars show that a row slipped, but not which of its lines did. So each bubble there gets the least and the most darkness that its lines allow. If those reach more than 12 past a threshold that decides an answer, the sheet is `:slipped`. That's common with uneven marks. A slip never sends a clear answer to review. Past about two thirds of a bar of tilt (0.5°), a change of speed of more than a quarter rejects the sheet whatever its marks.
- **Damaged bars:** a smudge or a rub moves the end of a bar, so the bar gains what its gap loses, or the reverse, or its partner disagrees with it. That rejects the sheet as `:slipped`, and so does any row that may be a false pair between two others, even if the rollers stalled on it. Where a slip would give the same bars, as at the margins, each bubble's least and most darkness allow for both, and the sheet is read only if they leave no doubt. Pencil that's beside a track, or doesn't change where a bar begins and ends, does no harm.

## What it can't see
- **A brief or slight slip.** A slip shows if a bar takes 2 lines and a twentieth more than the gaps beside it, or that much less than all its neighbors. In the first and last rows it's 2 lines and a twelfth. At 20 lines to a bar, that's 3 or 4 lines, and rounding can hide one more. Gaps that are narrower than the bars hide more: up to about 6 lines if they're a fifth as tall. A smaller slip, or a lurch that only takes that little from the end of a bar, is read as steady, and can change an uneven mark by about 9 for each line.
- **A slip that makes a row look like its neighbors.** If they were slowed too, by a swing or by other stalls, a stall of up to about 15 lines can hide. A first or last row has only one neighbor, so a longer one can hide there, and a layout of one row has none.
- **A swing that repeats about once a row, or faster.** It slows every row alike, or evens out within a bar, so it can change an uneven mark as a slight slip does, by more than 20 if it's strong.
- **A short second stall** in the top or bottom of a tilted row, if it makes an uneven mark look just like an even one.
- **One sensor of a bubble that's less than 12 wide.** A tilted page that's also nicked or trimmed is only placed to within a sensor or so, which can change an off-center mark there by more than 20.
- **Paper that's trimmed on one side and as much too wide on the other.** Its print is taken to be in the usual place.
- **Slight damage.** Damage shows if it moves the end of a bar by 2 lines and a twentieth of a bar. That's 3 lines in 20, and rounding can hide one more. A smudge in the margin or beside a stall has to be as long as a slip that shows. Less than that is read as sound, and can change a mark by about 9 for each line.
- **Damage or a sudden lurch that's hidden by a slip.** A swing hides about as many more lines as it makes the bars within six rows differ by, and so may a lurch that's that near. A stall in the same row can hide a rub or a lurch of any size, and so can two or more stalls within three rows of it.
- **Damage that looks like a speed-up.** If both bars of the first or last row are rubbed at their outer ends and smudged at their inner ones, only the longer margin tells that from a speed-up. Paper that's also cut short there, a stall in that margin, or a change of speed can hide the smudge, up to 5 lines in 20.
- **Damage to both edges that looks like stalls between rows.** That's both bars of the first or last row moved less than half a row toward the margin, by a smudge at one end and a rub at the other. It's also both bars rubbed in so many rows that there aren't three sound rows together, or in a layout's only row.
- **A lost bar and a false one on one edge of a very short layout,** if the sheet is tilted by more than half a row.
- **A lost pair of bars and a false pair in a margin, if a slip hides them.** The answers between then slide by one question. A stall in that margin can make up its length, and if the speed changes, the paper is taken to have crossed the margin as quickly as it can have. For a false pair that's one row out on an A4 sheet, that takes paper that's about an eighth faster somewhere than in the margin, or a swing of more than 10%. Less will do on a layout with fewer rows or longer margins, and there other damaged bars can pass for the slip. One or two rows can't always show their speed well enough, even on a steady feed.
- **A lost pair of bars and a false pair between two rows, if a swing or several stalls hide them.** That's rare, but it slides the answers too. Wherever rows slide in a grid, their digits change by one, which only a check digit can catch, and not always.
- **A lost pair and a false pair on a rejected sheet, in those same cases.** Its number then has the slid digits. So may it if a lurch skipped a whole row of the grid, or the first pair is lost in a swing, and a false bar further down seems to make up the count.
- **The difference between marks and a dark line along a row of the grid.** A thick stroke or a tilted fold there marks that digit in every column that's otherwise blank. So an empty grid with its first row struck through reads as 00000000, which passes the check.
- **Dust that comes or goes during a sheet, or only dims a sensor.** If a sensor reads under 128 on the backing and 159 or more on the paper, even once each, it may be taken for clean. What it gets wrong then changes the bubbles under it, with no warning.
- **The difference between dust and paper.** Light dust on three sensors side by side, beside the paper, rejects every sheet as `:edges_lost`. On a tilted sheet, it can make a short margin look long enough even if it's between the bubbles. Light dust on a quarter of the paper's width hides the gaps between sheets, which then come back as one rejected sheet. So may two specks that are far apart, if they came after the sheet began or the input begins with the paper. A sound sheet can seem dusty if its last corner is still in view when its gap ends, and it has drifted by half of its width. That takes a long, steeply tilted form, and raising `min_gap_lines` mends it.
- **The difference between a long fold and the backing.** A fold that lasts for `min_gap_lines`, as it may if the rollers stall on it, makes two sheets of one. That changes the numbers of later sheets, as hidden gaps do, so compare the count with what was fed.

## Memory and speed
Between calls it keeps at most one line of bytes, `max_row_lines` lines of sums, and a copy of the latest row's: about four rows of the A4 sheet, in 14 to 23 KB. It also keeps three bytes for each sensor, to find dust, two bytes for each bubble of up to six rows that are waiting to be decided, and when each of the sheet's bars went by. test/exam_day.stet reads 5,000 A4 sheets (22 GB, from memory) in about 3 seconds on one core of a Xeon server. A sheet that lurches in every row takes about three times as long. A form on which a row of tilt stretches the paper by a sensor or more takes up to two thirds longer, since its bars are checked in every line, and nearly three times as long at a steep tilt.

A grid adds no lines. It adds a sum to each for each of its columns (28 in place of 20 on the numbered A4 sheet), since a tilted line can cross the grid and a row of questions at once. The reader also keeps two bytes for each of the grid's bubbles, and what each column holds, until the sheet ends, and a second list of when each edge's bars went by, with room for twice the layout's rows. Finding a rejected sheet's number adds about a twentieth to its time. With 20 columns, an A4 sheet takes about two thirds longer to read.

## What's proved
These hold for any bytes, in any chunks, with any layout and options that `Reader.new` accepts. They're about the sheet as the reader measured it:
- A bubble's darkness is what the reader worked out from the scan.
- A row is a pair of bars that it found, counted from the top. If one pair is lost and another is false, those aren't the printed rows.
- A sheet is what went by between two gaps.

That those match the paper is only tested, and they don't always. See "What it can't see", and REVIEWS.md.

**Layouts**
- `Reader.new` accepts no layout in which a turned sheet's bars would fall on a track, unless it's told that sheets are always upright. That such a sheet is then rejected is only tested.
- It accepts no layout that leaves no row for questions. The other refusals are only tested.

**Deciding a question, or a column of the grid**
- A question is blank exactly when none of its bubbles is measured as above the threshold.
- A choice is the answer exactly when it's above the threshold and far enough ahead of every other. Any other question is too close, so two bubbles that measure the same never have a winner.
- Where the reader sees a slip or suspects damage, each bubble gets a least and a most darkness, which are its bounds. The two rules above are applied to the least.
- If the paper's darkness is within those bounds, whatever is decided is right, or would be if a threshold were moved by 12. A question with nothing above the threshold then gets no answer, and a chosen bubble is darker than every other, however small `lead` is.
- An answer is never left in doubt if each bubble's bounds differ by at most 12, and by less than `lead`.
- An answer's firmness is safe: if no bubble is further outside its bounds than that, the answer is still right to within the same 12, and a question with nothing above the threshold has none.
- The review list has exactly the questions that are too close, each once and in order.

**The candidate's number**
- A sheet that's read has a verdict exactly when its layout has a grid. It's the first in the table that fits, and one without a number gives just what the columns held.
- A number has one digit for each column, which is the one decided for that column. If there's a check digit, Luhn's check has passed.
- Each column is decided by the rules above, with your thresholds, from its own bubbles in this sheet's first ten rows. No answer comes from those rows, and no digit from any other.
- If a rejected sheet has a number, it's whole, any check has passed, and each digit was decided in that way. No later line changes what the columns were found to hold. That the number is still given after later trouble is only tested.
- `candidate_number()` gives a sheet that's read a number exactly when its verdict is that number.
- `needs_person()` is true exactly when a question is too close, or there's a verdict that isn't a number.

**What `push` returns**
- Each sheet that ends is returned once, by the call that it ends in, and is numbered in its turn. `finish` rejects one that hasn't ended.
- A sheet is rejected if the bars counted on either edge differ from the layout's rows, if any answer or column is in doubt, or if a bar was found to be certainly damaged. Slightly short bars in the first or last row may be put down to a speed-up. Checking the margin to rule out rubbed bars there is only tested.
- A sheet is also rejected if the error that the reader puts down to dust, a trim and a tilt is more than the firmness that it kept. Working out that error, and keeping the least firmness, are only tested.
- A sheet that's read has one answer for each question. Each is decided by the rules above, with your thresholds, from the question's own bubbles in its own row.
- The nth row is made of the lines in which the nth bars of the two edges went by. Each bubble is measured from the sums of the sensors that it was taken to be under in those lines, and never from a line that was forgotten or left by an earlier sheet.

**Bytes and memory**
- However the input is cut, each byte is read once and in order, as soon as its line is whole.
- The vector code finds a line's edges, which are its first and last runs of three light sensors, and adds up darkness exactly.
- A sheet begins when the distance between those edges and the count of light sensors both reach half of the paper's width. A gap begins when that distance is less than a quarter of the width, or when the count is and both edges were light in the line of backing that the reader kept. It lasts until both are back to a quarter. The sheet ends exactly when a gap has lasted for `min_gap_lines`.
- Between calls, the reader holds less than a line of input, three more bytes for each sensor, at most twice `max_row_lines` lines of sums, the bounds of six rows and one grid, and one sheet's times, answers and digits. That counts the items in its lists, and not their spare room.

## What's only tested
The proofs don't show that what the reader measured is what's on the paper, and a reader that rejected every sheet would satisfy them. So these are only tested:
- that a sound sheet is read, through tilts, swings and stalls
- finding the bars, with `min_bar_lines`, and placing the page through nicks, trims and steep tilts
- finding dust, and how much it may have changed
- which of a row's lines a bubble is in, and the bounds on its darkness after a slip or a rub
- noticing a slip, a damaged or false bar, a false tilt, a short margin or a fold in a row
- that answers and digits don't slide on a sheet whose count of bars is right
- which rejected sheets have a number
- that other chunks, or other sheets around it, give a sheet the very same verdict

The tests use simulated sheets, marks of random shapes, random feeds, damage, nicks and dust, junk bytes, and plain versions of the vector code. No real scanner has been tried.

Indexes and arithmetic that the compiler couldn't prove safe are checked at run time, and so is that a row fits in the ring of sums. The proofs say nothing about a call that panics.
