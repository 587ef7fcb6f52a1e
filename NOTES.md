# Notes
There are no open questions about the spec.

README.md explains the words that are used here. What these notes say of a question and its answer holds for a column of the number grid and its digit too.

## Rules that must always hold
These are in the candidate's words. README.md's limits name the faults that a scan can't show.

1. My answers never slide onto other questions. My sheet is rejected whole if either edge has the wrong number of bars, or if any row may be a false pair between two rows, however clear its marks look. On a steady feed, it's rejected even if both edges lose a row's bars and have a false pair in a margin.
2. If my sheet is read, its answers are those on my paper, even if my marks are uneven. With nothing above the threshold, my answer is always blank. A mark that's clearly my darkest is my answer, even though I erased another. If my two darkest marks are too close, a person looks at them. Within README.md's limits, no slip, tilt, damaged bar, dust, nick or trim changes any of that. The reader never guesses: if it can't tell, my sheet is rejected and not misread.
3. My sheet is reported once, in its turn, even if it has a fold that's shorter than the least gap. Neither the sheets around it nor how the bytes were cut into chunks makes any difference to it.
4. The reader keeps only a few rows of sums, however long the sheet or the run.
5. If my sheet is fed upside down, it's never read, unless the caller has ruled that out.
6. If my sheet is given a number, whether it's read or rejected, each digit is the clear mark in its own column, and any check has passed. The reader never guesses, fills in or corrects a digit. Within README.md's limits, no dust, nick, trim, tilt, lurch or fold gives my sheet someone else's number.
7. Marks in the grid's bubbles never become answers, and marks in the questions' bubbles never become digits.
8. My sheet has no number if it's short of bars on both edges, not counting false ones, even if a fold may have hidden them. Nor has it one if a long fold or the end of the input took its foot.
9. If my sheet's only trouble is one stall, or one fold that's shorter than the least gap, more than six rows below the grid, it has the number that it would have had without it. The exceptions are in README.md's limits, under "When a rejected sheet has no number". Where giving the number could break rule 6, 7 or 8, it has none.

## Other rules

### The paper
- Anything that's narrower than half of the paper is ignored, and isn't counted as a sheet. So are scattered specks, even in a gap.
- An unfinished scan line at the end of the input is ignored.
- The paper may be wider or narrower than the layout says by a quarter of a bubble's width, or 2 sensors if that's more. It may also be wider by as much as a row of tilt would make it seem, if that's a sensor or more. Less is allowed if a trim could bring a turned sheet's bars onto the tracks.
- A tear, or nicks that together take more than that width, reject the sheet if they last from the end of one row to the end of the next.
- The rollers pull straight, so a tilted sheet drifts sideways. A sheet whose drift and bars disagree by half a row of tilt or more is rejected, and a sensor line that is mounted that far askew rejects every sheet. The drift of either of the paper's edges will do, since the other may be nicked.
- Bars are followed from the first line that shows the paper's whole width, so the top margin has to be deeper than a tilted sheet's leading corner.
- A margin that's too long is taken for a stall. But if the sheet has a fold too, and the surplus is more than both margins together, it may be two sheets, and is rejected.
- If the scan is too coarse to tell a quarter of a row from half, a margin that's certainly short, and may be short by half a row, rejects the sheet.

### Slips and damaged bars
- In a row that's seen to slip, only darkness that's certain gives an answer, so a mark that's just above the threshold may be blank there. In a steady row, scanning in whole lines can carry an uneven mark that's just under the threshold just over it.
- If one stall explains a scan as either an even mark or an uneven one, and the answers differ, the sheet is rejected. If the uneven mark would need two stalls, the mark is taken to be even.
- A lurch may reject a sound sheet, even one with even marks, since it can be fed again. Beside a stall it always does. In an end row's gap, as in a row, it does unless the answers hold whatever is in the missing lines.
- A swing may reject a sound sheet only where it gives the bars that rubbing would.
- `bar_height` and `row_pitch` have to match the print, or every row seems to have slipped, sheets with uneven marks are often rejected, and damage is harder to see.

### Dust
- A sheet that's read carries no warning of dust.
- Dust, a trim and a steep tilt are weighed against the sheet's least firm answer or digit, wherever that is. So dust over one bubble may reject a sheet for a faint mark in another.
- Dust on more than an eighth of a track, and more than one sensor, rejects the sheet whatever its marks.

### The verdict and the grid
- A sheet with several faults gets one reason. Being cut off comes first, then never showing both edges, then dirty sensors, then the count of bars.
- A column that's in doubt rejects the sheet, even if another column already means that it would get no number.
- Pencil beside the grid, or under it and outside the questions' bubbles, is ignored, even in a row that slipped.
- A grid of one column may have any pitch.
