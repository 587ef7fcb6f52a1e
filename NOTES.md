# Notes

## Rules that must always hold
1. A sheet with the wrong number of bars on either edge is rejected whole. My answers never slide onto other questions.
2. If my two darkest marks are too close in darkness, a person looks at them. The reader never guesses.
3. If nothing on my paper is above the threshold, my answer is blank, always. A slip or a tilt doesn't give me one.
4. If one mark is clearly my darkest, it's my answer, even though I erased another, or the paper slipped or tilted. If my sheet is read, a slip or a tilt hasn't changed a clear answer of mine, or hidden a double mark from review, even if my marks are uneven. If the feed was too rough to tell, my sheet is rejected and not misread.
5. My sheet is reported once, in its turn, and the sheets around it don't change my answers.
6. How the bytes were cut into chunks makes no difference.
7. The reader keeps only a few rows of sums, however long the sheet or the run.

## Other rules
- The sensors send one byte each, line after line, from 0 for black to 255 for white. The backing behind the paper is black, which shows where a sheet starts, ends and lies sideways.
- If the darkest bubble is above the threshold, one that's just under it can still be too close. A person then decides, which is safer than choosing between 101 and 99.
- Of two marks above the threshold that aren't close, the darker is the answer, and the other is taken for an erasure.
- A row may hold several questions, in blocks side by side. The rules on blanks and review apply to each question's part of the row.
- The rollers pull straight, so a tilted sheet drifts sideways. A sheet whose drift and bars disagree by more than half a row of tilt is rejected, and a sensor line that is mounted that far askew rejects every sheet.
- In a row that's seen to slip, only darkness that's certain gives an answer, so a mark that's just above the threshold may be blank there. In a steady row, scanning in whole lines can carry an uneven mark that's just under the threshold just over it.
- If one stall explains a scan as either an even mark or an uneven one, and the answers differ, the sheet is rejected. If the uneven mark would need two stalls, the mark is taken to be even.
- A sheet begins when half of its width is in view, and ends when less than a quarter is. Anything narrower is ignored, and gets no number.
- Bars are followed from the first line that shows the paper's whole width, so the top margin has to be deeper than a tilted sheet's leading corner.
- The paper may be wider or narrower than the layout says by a quarter of a bubble's width, or 2 sensors if that's more.
- A nick in the paper's edge is passed over. A tear that lasts from the end of one row to the end of the next rejects the sheet.
- `bar_height` and `row_pitch` have to match the print, or every row seems to have slipped, and sheets with uneven marks are often rejected.
- A sheet with several faults gets one reason. Being cut off comes first, then never showing both edges, then the count of bars.
- An unfinished scan line at the end of the input is ignored.
