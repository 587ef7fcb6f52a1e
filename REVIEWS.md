# Reviews

## 2027-01-08, at fae7d2c
Three bugs. The first gives wrong answers with no warning, and the others withhold a number that was promised.

### What I tried
I used callers that aren't committed, on sheets drawn from known answers. The reader never panicked.
- 28,000 numbered sheets with firm marks and one fault each: a level or slanted fold, a stall, a lurch, a tear, or a smudged, rubbed, lost or false bar. They had nine sizes of bar and pitch, and straight, tilted, changing and swinging feeds. None got a wrong number.
- 6,440 folds from the last rows to the paper's foot, at seven tilts.
- Uneven marks on nine rows of the A4 form: 320,000 sheets with one stall, lurch, swing or damaged bar, and 6 million stalls and lurches in or beside the marked row. Only lurches gave an answer that README.md rules out.
- The main gaps that README.md names, which are listed last.

The cases below use the simulator, the default options, and speed 1 with no noise, unless they say otherwise. A patch is x, y, width, height, brightness. Choice q mod 5 of each question q is filled, except in a question that's patched. "Lose 6 lines at 948" is `bytes.remove_range(948 * 1920, 954 * 1920)` on the scan.

### Bug 1: a small lurch beside a row changes that row's answer
Each of these sheets is read, and `needs_person()` is false. Each gives the right answer without the lurch, which takes none of the marked row's own lines.

| Layout | Patches | Tilt | Lurch | Right | Given |
|-|-|-|-|-|-|
| A4 | 180, 960, 24, 14, 55 and 228, 966, 24, 14, 55 | -0.5 | Lose 6 lines at 948, or at 1008 | Question 20 is too close, since both marks are 146 | `:marked(0)` |
| A4 | 180, 968, 24, 13, 55 | -0.4 | Lose 6 lines at 948, or at 1008 | Question 20 is `:marked(0)`, since its only mark is 128 | `:blank` |
| A4 | 860, 967, 24, 7, 55 | -0.5 | Lose 7 lines at 952 | Question 120 is blank, since its darkest bubble is 83 | `:marked(0)` |
| Numbered A4 with no check digit, filled in as -4729158 | 300, 280, 24, 14, 55 and 300, 440, 24, 14, 55 | -0.5 | Lose 7 lines at 268 | No number, since the 3 and the 7 in column 0 are both 146 | 34729158 |

Rejecting any of them would be right too. SPEC.md says that marks that are too close go to review, and that a row with nothing above the threshold is always blank. NOTES.md says so in rules 2, 3, 4 and 11. README.md excuses a lurch only if it's slighter than these, or if another slip hides it.

It's rare: 413 of about 3.6 million lurches near an uneven mark were misread by more than README.md's 20. Most of those lost 5 to 8 lines, at a tilt of 0.2° to 0.5°. Another 939 gave an answer or a review to a question with nothing darker than 95.

### Bug 2: one scratched bar among the questions costs the number
- **Input:** the numbered A4 sheet, filled in as 04729158, with patch 1514, 1490, 40, 1, 235, on a straight feed. That's a hairline scratch across the right bar of row 33.
- **Right:** rejected, with 04729158. README.md promises the number to a sheet whose only trouble is a damaged bar more than six rows below the grid. If that bar is rubbed out altogether, the sheet does have it.
- **Given:** rejected for 50 and 51 bars, with no number. So were 128 of 200 sheets with one bar rubbed in two. If README.md's "a spare bar can't be found below the grid" is meant to cover this, it should say so.

### Bug 3: one thin fold near the paper's foot costs the number
- **Input:** the same numbered sheet with patch 0, 2290, 1654, 4, 60 in place of the scratch, at a tilt of 0.3.
- **Right:** 04729158, by rule 13 in NOTES.md. None of README.md's rare cases fits, and with the fold at 2280 the sheet has its number.
- **Given:** rejected for 51 and 51 bars, with no number. That's so for a fold from 2288 to 2293, or from 2261 to 2287 at a tilt of 1.2.
- On forms with wide gaps, a fold between rows can do it too, as it did for 7 of about 1,400 folds on other forms. One is the A4 form with a grid of 2 columns, 19 rows, a pitch of 60 and margins of 91 and 120. It has patch 0, 1144, 1654, 9, 96, a tilt of -0.3, a speed from 1.12 to 0.83, and noise of 20.

### Known gaps, for the owner to decide
README.md names each of these, and I saw each. All but the last give a wrong answer or number that looks like any other. "Both tracks" are the patches at x = 40 and 1514, 40 wide.
1. **Answers and digits can slide,** though SPEC.md says that answers never do. Whiten both bars of row 40, ink a pair at y = 120, and let the speed rise from 1 to 1.3. The A4 sheet is read, and question 21 has question 20's answer. A sheet filled in as 14728158, with no check digit and a fold at 1370, is rejected with the number 25839269.
2. **A stroke across the grid is a digit.** Patch 280, 163, 460, 14, 55 on an empty grid gives 00000000. With no check digit, patch 400, 283, 50, 14, 55 turns 04-29158 into 04329158. Should README.md advise every board to use a check digit?
3. **A stall hides rubbed bars.** Whiten y = 960 to 969 of both tracks, and stall for 10 lines at 977. Patch 180, 960, 24, 13, 55, which is 137, is read as blank.
4. **An end row's bars can move unseen.** Move both of row 0's bars up by 10. Patch 180, 167, 24, 13, 55, which is 137, is read as blank.
5. **Fast paper or a quick swing makes an answer of a stroke.** Patch 180, 966, 24, 6, 55, which is 74, is `:marked(0)` at speed 5. So is that patch at y = 972, with a wobble of 0.5 that repeats every half row. The default `min_bar_lines` is 3, though README.md says that a sound reading needs about 15.
6. **Sheets can be miscounted.** A stall of 20 lines at 1390, on patch 0, 1390, 1654, 2, 120, makes two rejected sheets of one, and neither has a number. Dust on three sensors at each end of the line makes one rejected sheet of two.
