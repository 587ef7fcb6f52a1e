# omr: an answer sheet track reader
Reads pencil-marked exam sheets from the raw bytes of a line of light sensors. Printed bars down both edges say when each row is passing, so the paper may speed up, stall or tilt. You push bytes in chunks of any size, and get back each sheet's answers and the questions that a person has to review.

## Use it
Add the package with `stet add DIR board/omr`, where DIR is this folder. This program reads a scanner's bytes from standard input:

```stet
import io
import board/omr { Layout, Reader, Sheet }

fn report(sheet: Sheet) {
  match sheet.outcome {
    :rejected(reason) => Console.print("sheet {sheet.number} is rejected: {reason}")
    :read(reading) => {
      Console.print("sheet {sheet.number}: {reading.answers}")
      Console.print("questions to review: {reading.reviews}")
    }
  }
}

fn main() {
  var reader = Reader.new(Layout.a4())
  while io.read_stdin_chunk() is some(chunk) {
    for sheet in reader.push(chunk) { report(sheet) }
  }

  // A sheet that the input ended in comes back here, rejected.
  if reader.finish() is some(sheet) { report(sheet) }
}
```

With no scanner, this one writes a sheet's bytes for it:

```stet
import board/omr { Layout }
import board/omr/simulator { Feed, Page }

fn main() {
  var page = Page.new(Layout.a4())
  page.mark(question: 0, choice: 2)
  Stdout.write(page.scan(Feed { tilt: 1.0, last_speed: 1.3, noise: 20 }))
}
```

The demo has an erasure, a double mark, a stall and a missing bar. Build it with `stet build demo/main.stet -o tmp/demo`, and run tmp/demo.

## Input
Each scan line is a byte for every sensor, from 0 for black to 255 for white. The backing is black, and at least one line of it has to show between sheets. Paper has to read 159 or more, and bars 95 or less.

A `Layout` (core/layout.stet) says where the bars and bubbles are printed. Put the two tracks at different distances from their edges, as `Layout.a4()` does, or a sheet that's fed upside down will be read backward.

| `Options` | Default | Meaning |
|-|-|-|
| `thresholds.mark` | 100 | An answer has to be darker than this. Darkness is 255 less a bubble's mean brightness. |
| `thresholds.lead` | 40 | It also has to be at least this much darker than every other choice. |
| `min_bar_lines` | 3 | Ink on a track for fewer lines is a speck. |
| `max_row_lines` | 128 | The longest that a row may take. Raise it for slow paper or long stalls. |

## Output
Sheets, questions and choices count from 0. An answer is `:marked(choice)`, `:blank` or `:too_close`, and `reviews` lists the questions that are too close. A rejected sheet has no answers, and should be fed again or read by hand:

| Rejection | Cause |
|-|-|
| `:wrong_bar_count` | Either edge has too few or too many bars. It holds both counts. |
| `:out_of_step` | One edge got two bars ahead of the other. |
| `:false_tilt` | The bars show another tilt than the paper's sideways drift does. |
| `:slipped` | A row couldn't be timed: the paper lurched while tilted, or a bar is out of place. |
| `:stalled` | A row took more than `max_row_lines`. |
| `:edges_lost` | The paper is torn, the wrong width, or partly off the sensors. |
| `:cut_off` | The input ended in the middle of the sheet. |

## What it copes with
- **Tilt:** one edge may lead by just under a row (1.5° on the A4 layout), if the speed changes smoothly.
- **Slips:** lurches and stalls are read through if one edge leads by less than about half a bar (0.4°). Two stalls in one row may still reject the sheet.
- **What it can't see:** if both edges lose a bar at the same height, and both gain a false one, that looks just like a change of speed, and the rows between are misread.

It keeps at most one line of bytes, and `max_row_lines` lines of sums: about three rows of the A4 sheet, in 10 KB. test/exam_day.stet reads 5,000 A4 sheets (22 GB, from memory) in about 3 seconds on one core of a Xeon server.

## What's proved
- A question is blank exactly when none of its bubbles is above the threshold.
- A choice is the answer exactly when it's above the threshold and far enough ahead of every other. Any other question is too close, so a tie never has a winner.
- The review list has all the questions that are too close, and no question with another answer.
- A sheet's verdict is a rejection if the bars counted on either edge differ from the layout's rows. On a sheet that's read, every counted bar was paired, and there's one answer for each question.

Those start from the darkness that was measured and the bars that were found. Measuring and finding them is only tested, as are handing each question its own bubbles, returning each verdict to the caller, coping with tilt and slips, telling sheets apart, chunking and the bound on memory. The tests use simulated sheets, random feeds and damage, junk bytes, and plain versions of the vector code. No real scanner has been tried. Indexes and arithmetic that the compiler couldn't prove safe are checked at run time.
