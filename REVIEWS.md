# Reviews

## 2027-01-09, of 48b6a57
No bug was found. Three named gaps could hurt a student, and are for the owner to decide.

### For the owner to decide
1. **One test pit ticks off deposits that she has barely touched.** On site 2, press Space five times. The list shows `✓ B ┴┬ brick floor`, though 135 of its 136 squares are still under the soil. The ticket asks for a tick "once she has dug it all away". NOTES.md asks about this, but its example has her stripping out of sequence. It also happens to a careful student who only probes, for each deposit that her probe passes through and that shows nowhere else. Holding the tick back would need an exception to rule 7.
2. **Keys that are held or typed ahead can lose a find that she never saw.** On site 18, send eight Spaces together, as a slow connection may. The coin of 1630 is uncovered and thrown out, and neither it nor the warning is ever drawn. The screen says only "This is the natural gravel", and the review then counts 1 find dug away. Holding Space, at 30 keys a second, shows the coin and the warning for one key each. On site 7, `x` `f` `x` sent together loses two finds that were never drawn, though it does say so. This follows NOTES.md's "The next [stroke] throws it out", but not the plain sense of rule 10, "I never lose a find that I wasn't shown first". Should a stroke count if it was typed before the find was on the screen?
3. **A true record about a pit can go unmarked.** On site 1625, dig to the gravel and record the cess pit over the burnt thatch that it cuts. The review says "the ground can't say which came first", as README.md warns. She loses no mark, but a teacher would say that a cut gives an order.

### What was tried
- 294 random digs in the built program, from 80 by 22 to 200 by 60, against a separate model of the rules. After each move, it compared the trench, finds, ticks, dates, refusals, edges and the question before a strip. At the end, it compared her diagram and the ground's, every mark, the counts of losses, and each Digging entry with its `!!` or `??`. Nothing differed.
- Sites 0 to 99,999. None panics, has a coin later than its deposit, lacks floors, pits, repairs or ash, or is too big for the list or the section. In 523 a pit has dug a whole deposit away, as NOTES.md says. One of those, site 480, was dug to its review.
- Whether `e` can really reach an edge that makes a strip too soon. In a model of `e`, it could for each of about 620,000 such strips.
- Repeating and erasing records, capitals, `é`, a paste, Ctrl and Shift keys at a prompt, shrinking the window, scrolling after a change of page, a new site after a review, Ctrl-Z in the middle of a record, site numbers in and out of range, and no terminal.
- With 15 deposits and all 105 pairs recorded, 1,000 keys take 1.4 s.
