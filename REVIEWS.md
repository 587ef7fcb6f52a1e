# Reviews
Bugs 1 and 4 to 7 have been fixed, and bug 9 is now the rule (15 in NOTES.md). Bugs 2, 3, 8 and 10 are open.

## 2027-01-08, at fae7d2c
Three bugs. The first gives wrong answers with no warning, and the others withhold a number that was promised.

### What I tried
I used callers that aren't committed, on sheets drawn from known answers. The reader never panicked.
- 28,000 numbered sheets with firm marks and one fault each: a level or slanted fold, a stall, a lurch, a tear, or a smudged, rubbed, lost or false bar. They had nine sizes of bar and pitch, and straight, tilted, changing and swinging feeds. None got a wrong number.
- 6,440 folds from the last rows to the paper's foot, at seven tilts.
- Uneven marks on nine rows of the A4 form: 320,000 sheets with one stall, lurch, swing or damaged bar, and 6 million stalls and lurches in or beside the marked row. Only lurches gave an answer that README.md rules out.
- The main gaps that README.md names, which are listed last.

The cases below use the simulator, the default options, and speed 1 with no noise, unless they say otherwise. A patch is x, y, width, height, brightness. Choice q mod 5 of each question q is filled, except in a question that's patched. "Lose 6 lines at 948" is `bytes.remove_range(948 * 1920, 954 * 1920)` on the scan.

### Bug 1: a small lurch beside a row changes that row's answer
Each of these sheets is read, and `needs_person()` is false. Each gives the right answer without the lurch, which takes none of the marked row's own lines.

| Layout | Patches | Tilt | Lurch | Right | Given |
|-|-|-|-|-|-|
| A4 | 180, 960, 24, 14, 55 and 228, 966, 24, 14, 55 | -0.5 | Lose 6 lines at 948, or at 1008 | Question 20 is too close, since both marks are 146 | `:marked(0)` |
| A4 | 180, 968, 24, 13, 55 | -0.4 | Lose 6 lines at 948, or at 1008 | Question 20 is `:marked(0)`, since its only mark is 128 | `:blank` |
| A4 | 860, 967, 24, 7, 55 | -0.5 | Lose 7 lines at 952 | Question 120 is blank, since its darkest bubble is 83 | `:marked(0)` |
| Numbered A4 with no check digit, filled in as -4729158 | 300, 280, 24, 14, 55 and 300, 440, 24, 14, 55 | -0.5 | Lose 7 lines at 268 | No number, since the 3 and the 7 in column 0 are both 146 | 34729158 |

Rejecting any of them would be right too. SPEC.md says that marks that are too close go to review, and that a row with nothing above the threshold is always blank. NOTES.md says so in rules 2, 3, 4 and 11. README.md excuses a lurch only if it's slighter than these, or if another slip hides it.

It's rare: 413 of about 3.6 million lurches near an uneven mark were misread by more than README.md's 20. Most of those lost 5 to 8 lines, at a tilt of 0.2° to 0.5°. Another 939 gave an answer or a review to a question with nothing darker than 95.

### Bug 2: one scratched bar among the questions costs the number
- **Input:** the numbered A4 sheet, filled in as 04729158, with patch 1514, 1490, 40, 1, 235, on a straight feed. That's a hairline scratch across the right bar of row 33.
- **Right:** rejected, with 04729158. README.md promises the number to a sheet whose only trouble is a damaged bar more than six rows below the grid. If that bar is rubbed out altogether, the sheet does have it.
- **Given:** rejected for 50 and 51 bars, with no number. So were 128 of 200 sheets with one bar rubbed in two. If README.md's "a spare bar can't be found below the grid" is meant to cover this, it should say so.

### Bug 3: one thin fold near the paper's foot costs the number
- **Input:** the same numbered sheet with patch 0, 2290, 1654, 4, 60 in place of the scratch, at a tilt of 0.3.
- **Right:** 04729158, by rule 13 in NOTES.md. None of README.md's rare cases fits, and with the fold at 2280 the sheet has its number.
- **Given:** rejected for 51 and 51 bars, with no number. That's so for a fold from 2288 to 2293, or from 2261 to 2287 at a tilt of 1.2.
- On forms with wide gaps, a fold between rows can do it too, as it did for 7 of about 1,400 folds on other forms. One is the A4 form with a grid of 2 columns, 19 rows, a pitch of 60 and margins of 91 and 120. It has patch 0, 1144, 1654, 9, 96, a tilt of -0.3, a speed from 1.12 to 0.83, and noise of 20.

### Known gaps, for the owner to decide
README.md names each of these, and I saw each. All but the last give a wrong answer or number that looks like any other. "Both tracks" are the patches at x = 40 and 1514, 40 wide.
1. **Answers and digits can slide,** though SPEC.md says that answers never do. Whiten both bars of row 40, ink a pair at y = 120, and let the speed rise from 1 to 1.3. The A4 sheet is read, and question 21 has question 20's answer. A sheet filled in as 14728158, with no check digit and a fold at 1370, is rejected with the number 25839269.
2. **A stroke across the grid is a digit.** Patch 280, 163, 460, 14, 55 on an empty grid gives 00000000. With no check digit, patch 400, 283, 50, 14, 55 turns 04-29158 into 04329158. Should README.md advise every board to use a check digit?
3. **A stall hides rubbed bars.** Whiten y = 960 to 969 of both tracks, and stall for 10 lines at 977. Patch 180, 960, 24, 13, 55, which is 137, is read as blank.
4. **An end row's bars can move unseen.** Move both of row 0's bars up by 10. Patch 180, 167, 24, 13, 55, which is 137, is read as blank.
5. **Fast paper or a quick swing makes an answer of a stroke.** Patch 180, 966, 24, 6, 55, which is 74, is `:marked(0)` at speed 5. So is that patch at y = 972, with a wobble of 0.5 that repeats every half row. The default `min_bar_lines` is 3, though README.md says that a sound reading needs about 15.
6. **Sheets can be miscounted.** A stall of 20 lines at 1390, on patch 0, 1390, 1654, 2, 120, makes two rejected sheets of one, and neither has a number. Dust on three sensors at each end of the line makes one rejected sheet of two.

## 2027-01-08, second review, at 97d6d62
Seven more bugs, numbered on from those above, which are still open. Bugs 4 to 7 give wrong answers with no warning. The rest reject a sound sheet or withhold a number.

### What I tried
The first review tried slips, folds and damaged bars, so I tried the sensors, the paper's sides, the print, the options and other forms. The cases use its terms and defaults. "Dust 320, 3, 235" sets 3 bytes of every scan line to 235, from sensor 320 on. A form that's given by its fields is `Layout.a4()` with those changed.
- 120,000 sheets on random forms: sound, with a corner folded under, with stalls or a fold, or with other thresholds. Another 24,000 A4 sheets were sound, nicked or faintly printed.
- 10,000 numbered sheets with one fold or stall among the questions, most with `min_bar_lines` or `max_row_lines` raised. All kept their number.
- 150,000 tiny forms with several faults and extreme options. None panicked. Other chunks changed nothing in 20,000 of them, and nor did stacking 4,500 sheets in threes.
- A form of 100,000 rows and a stall of 200,000 lines, which each took under 0.2 s. README.md's two programs work when added as it says.

### Bug 4: dust on the sensors that the paper covers changes answers and digits
Each of these sheets is read, and `needs_person()` is false. The marks are even and the feed is straight. Dust that stays would do the same to every sheet that's fed in that place.

| Sheet | Dust | Right | Given |
|-|-|-|-|
| A4, with question 20's choice 0 at 180 and choice 1 at 200 | 320, 3, 235 | Too close | `:marked(1)` |
| A4, with those at 200 and 150 | 313, 12, 235 | `:marked(0)` | `:marked(1)` |
| A4, filled as usual | 313, 14, 235 | Questions 0, 5 and so on to 45 are `:marked(0)` | All ten are blank |
| A4, with no marks at all | 313, 9, 10 | All blank | Questions 0 to 49 are `:marked(0)` |
| Numbered A4 with no check digit, filled in as -4729158, with an erased 3 of 70 in column 0 | 440, 5, 10 | No number | 34729158 |

Rejecting them would be right too, and it's what README.md promises: "Dust that stays on three sensors side by side rejects every sheet." That holds for light dust beside the paper, such as 20, 3, 235. So a board that sees no rejections would take its sensors to be clean. This breaks rules 2, 3, 4 and 11.

### Bug 5: a shallow nick in the paper's edge changes that row's answers
These are read too, on a straight feed, and `needs_person()` is false. Each is right without the nick. The marks are off to one side of their bubbles.

| Layout | Patches | Nick | Right | Given |
|-|-|-|-|-|
| A4 | 172, 960, 24, 20, 55 and 236, 960, 24, 20, 55 | 0, 960, 6, 20, 10 | Question 20 is too close, since both marks are 140 | `:marked(1)`, or `:marked(0)` with the nick at x = 1648 |
| A4 | 180, 960, 12, 20, 25 | The same | Question 20 is `:marked(0)`, since its only mark is 125 | `:blank` |
| A4 | 197, 960, 24, 20, 25 | The same | Question 20 is blank, since its darkest bubble is 81 | `:marked(0)` |
| Numbered A4 with no check digit, filled in as -4729158 | 292, 280, 24, 20, 55 and 308, 320, 24, 20, 55 | 0, 280, 6, 60, 10 | No number, since the 3 and the 4 in column 0 are both 140 | 44729158 |

NOTES.md says that a nick is passed over, and one that's 7 deep is. The tie also gets a winner if the nick is pencil (brightness 55), or if the whole left edge is trimmed by 6, which NOTES.md allows. So it does if a deep nick begins with one shallow line: 0, 950, 6, 1, 10 and 0, 951, 20, 30, 10. Of 5,000 sheets with random uneven marks and one random nick, 3 were misread by more than README.md's 20, and none of 5,000 with no nick.

### Bug 6: on some forms, a tilt of less than a row loses a firm mark or rejects a sound sheet
- **Input:** the form `sensors: 1200, paper_width: 827, left_bar: 30, right_bar: 700, row_pitch: 80, rows: 10, top_margin: 200, bottom_margin: 200, blocks: [150, 400], bubble_pitch: 24, bubble_width: 12`, filled as usual, at a tilt of 5.614.
- **Right:** every answer. README.md says that one edge may lead by just under a row, which is 6.8° here.
- **Given:** it's read, needs no person, and question 4, which is filled at 200, is blank. That takes just that tilt, but at 5.7, 6 or 6.5 the sheet is rejected for having 0 or 1 bars on each edge. At 5.5 it's right.
- Of 20,000 sound sheets with uneven marks on random forms, 28 were misread by more than 20. All were tilted by 2.8° or more, and 24 had bubbles 8 or 12 wide. The A4 form can't be read at such tilts, so it's safe from this.

### Bug 7: an upside-down sheet is read backward, if its bars are narrow and its paper is trimmed
- **Input:** the form `bar_width: 6, right_bar: 1601, choices: 4, bubble_pitch: 72, bubble_width: 48`, which `Reader.new` accepts. Only choice 0 of question 0 is filled. Patch 1642, 0, 12, 2300, 10 trims the paper by the quarter of a bubble that NOTES.md allows. Reverse the scan's bytes, and add 16 lines of backing.
- **Right:** rejected, by rule 10, as it is if it isn't trimmed.
- **Given:** it's read, needs no person, question 0 is blank and question 199 is `:marked(3)`. It takes an unusual form.

### Bug 8: faint bars that README.md allows reject most tilted sheets
- **Input:** the A4 sheet with every bar painted at a brightness of 95, or of 92, at a tilt of 0.3.
- **Right:** read, since README.md asks only for "bars 95 or less".
- **Given:** rejected as `:slipped`. Of 281 tilts from -1.4 to 1.4, 209 are rejected. With bars of 91, none is.

### Bug 9: a fold that's shorter than a raised `min_gap_lines` costs the number
- **Input:** the numbered A4 sheet, filled in as 04729158, with patch 0, 1360, 1654, 60, 120 and `min_gap_lines: 64`. Add 100 lines of backing.
- **Right:** rejected, with 04729158. README.md promises that for one fold that's shorter than `min_gap_lines`, and none of its exceptions fits. If rule 13's last sentence is meant to cover a fold that hides two bars, README.md should say so.
- **Given:** rejected for 48 and 48 bars, with no number. It's the same with the default options at speed 4.

### Bug 10: a long stall in the last row is reported as a short margin
- **Input:** the form `sensors: 1000, paper_width: 827, right_bar: 687, blocks: [180]`, with `max_row_lines: 1000`, a tilt of 0.3 and a stall of 800 lines at 2140.
- **Right:** read, as it is with the stall at 2100. README.md says to raise that option for long stalls, and that a sound sheet is only `:short_margin` if it hurried through a margin.
- **Given:** `:short_margin`. I couldn't make the A4 form do it.

### A known gap, for the owner to decide
7. **A double feed loses a sheet with no warning.** Let a second sheet lie under the numbered one and stick out by 100 at its foot. One sheet comes back, read as 04729158, and it needs no person. README.md says that close sheets come back as one, and NOTES.md that a long margin is taken for a stall. Should a caller be told that a margin was too long?
