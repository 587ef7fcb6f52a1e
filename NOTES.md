# Notes

## Open questions
1. **Should a caller be told of dust on a sheet that's still read right?** Today it isn't, so a board only hears of dust once it rejects a sheet. That may be at the first faint mark, or not until 8 sensors over one bubble are dusty.

## Rules that must always hold
1. A sheet with the wrong number of bars on either edge is rejected whole. My answers never slide onto other questions. On a steady feed, that holds even if both edges lose a row's bars and have a false pair in a margin.
2. If my two darkest marks are too close in darkness, a person looks at them. The reader never guesses.
3. If nothing on my paper is above the threshold, my answer is blank, always. A slip or a tilt doesn't give me one.
4. If one mark is clearly my darkest, it's my answer, even though I erased another, or the paper slipped or tilted. If my sheet is read, a slip or a tilt hasn't changed a clear answer of mine, or hidden a double mark from review, even if my marks are uneven. If the feed was too rough to tell, my sheet is rejected and not misread.
5. My sheet is reported once, in its turn, even if it has a fold that's shorter than the least gap. The sheets around it don't change my answers.
6. How the bytes were cut into chunks makes no difference.
7. The reader keeps only a few rows of sums, however long the sheet or the run.
8. If my sheet is read, a smudged or rubbed edge bar hasn't changed a clear answer of mine, or hidden a double mark from review.
9. If none of my bubbles is above the threshold, a damaged bar doesn't give me an answer.
10. If my sheet is fed upside down, it's never read, unless the caller has ruled that out.
11. If my sheet is given a number, whether it's read or rejected, each digit is the clear mark in its own column, and any check has passed. The reader never guesses, fills in or corrects a digit.
12. Marks in the grid's bubbles never become answers, and marks in the questions' bubbles never become digits.
13. If my sheet's only trouble is one stall, or one fold that's shorter than the least gap, more than six rows below the grid, it has the number that it would have had without it. Where that could break rule 11, 12 or 15, it has none.
14. If any row of my sheet may be a false pair between two rows, the sheet is rejected, however clear its marks look. A lurch of more than about a bar can look like that.
15. If my sheet is short of bars on both edges, not counting false ones, it has no number, even if a fold may have hidden them.
16. If a long fold or the end of the input took my sheet's foot, it has no number.
17. Within README.md's limits, no dust, nick, trim, tilt or lurch changes a clear answer of mine, invents one, or hides a double mark. Nor does any of them, or a fold, give my sheet someone else's number.

What these notes say of a question and its answer holds for a column of the number grid and its digit too.

## When a scan fits both damage and a slip
- If only damage and a slip together would explain it, the bars are taken to be sound. That covers a rub or a sudden lurch with a stall in its own row, or in a strong swing.
- An end row whose bars have both moved toward the margin, by less than half a row, is read as a stall between rows. So is a sheet with every bar rubbed alike.
- A sudden lurch may reject a sound sheet, even one with even marks, since it can be fed again. Beside a stall it always does. In a row, or in an end row's gap, it does unless the answers hold whatever is in the missing lines.
- But an A4 sheet with firm, even marks and clean bubbles is read through one brief speed-up of up to a quarter, in its first and last rows as in any other.
- A swing may reject a sound sheet only where it gives the bars that rubbing would: if it repeats about every row or every two, or if stalls lengthen the gaps that would show a slow one.

## Other rules
- Paper that's too fast to measure well is still read, down to `min_bar_lines`.
- The sensors send one byte each, line after line, from 0 for black to 255 for white. The backing behind the paper is black, which shows where a sheet starts, ends and lies sideways.
- If the darkest bubble is above the threshold, one that's just under it can still be too close. A person then decides, which is safer than choosing between 101 and 99.
- Of two marks above the threshold that aren't close, the darker is the answer, and the other is taken for an erasure.
- A row may hold several questions, in blocks side by side. The rules on blanks and review apply to each question's part of the row.
- The rollers pull straight, so a tilted sheet drifts sideways. A sheet whose drift and bars disagree by half a row of tilt or more is rejected, and a sensor line that is mounted that far askew rejects every sheet. The drift of either of the paper's edges will do, since the other may be nicked.
- In a row that's seen to slip, only darkness that's certain gives an answer, so a mark that's just above the threshold may be blank there. In a steady row, scanning in whole lines can carry an uneven mark that's just under the threshold just over it.
- If one stall explains a scan as either an even mark or an uneven one, and the answers differ, the sheet is rejected. If the uneven mark would need two stalls, the mark is taken to be even.
- A sheet begins when half of its width is in view, and ends when less than a quarter has been for `min_gap_lines` running. Anything narrower is ignored, and gets no number, and so are scattered specks, even in a gap.
- A fold that takes the paper out of view rejects the sheet if it touches a row, however thin it is.
- Bars are followed from the first line that shows the paper's whole width, so the top margin has to be deeper than a tilted sheet's leading corner.
- A margin that's too long is taken for a stall. But if the sheet has a fold too, and the surplus is more than both margins together, it may be two sheets, and is rejected.
- A smooth change of speed may reject a sound sheet that has few rows, or very long margins. Its bars can't show the change, so the scan is that of a short margin on a steady feed, and reading it would let answers slide.
- If the scan is too coarse to tell a quarter of a row from half, a margin that's certainly short, and may be short by half a row, rejects the sheet.
- The paper may be wider or narrower than the layout says by a quarter of a bubble's width, or 2 sensors if that's more. It may also be wider by as much as a row of tilt would make it seem, if that's a sensor or more. Less is allowed if a trim could bring a turned sheet's bars onto the tracks.
- A tear, or nicks that together take more than that width, reject the sheet if they last from the end of one row to the end of the next.
- `bar_height` and `row_pitch` have to match the print, or every row seems to have slipped, sheets with uneven marks are often rejected, and damage is harder to see.
- Dust, a trim and a steep tilt are weighed against the sheet's least firm answer or digit, wherever that is. So dust over one bubble may reject a sheet for a faint mark in another, and firm marks are read through a little dust with no warning.
- Dust on more than an eighth of a track, and more than one sensor, rejects the sheet whatever its marks.
- A bar that's certainly damaged rejects the sheet, even if its row is blank.
- A sheet with several faults gets one reason. Being cut off comes first, then never showing both edges, then dirty sensors, then the count of bars.
- A column that's in doubt rejects the sheet, even if another column already means that it would get no number.
- Pencil beside the grid, or under it and outside the questions' bubbles, is ignored, even in a row that slipped.
- A number whose digits are all the same is still a number.
- A rejected sheet has a whole number or none, and doesn't say why it has none. Whatever the reason for rejecting it, it has none if a lost or false bar may have moved the grid's rows.
- Two sheets that come back as one have no number, unless one of them shows no bars.
- A grid of one column may have any pitch.
- An unfinished scan line at the end of the input is ignored.
