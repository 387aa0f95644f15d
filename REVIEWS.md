# Reviews

## 2027-01-09, of 927c184
This is a second review of the same code, which looked where the one below didn't. It found one bug, and one more gap for the owner. The three questions below are still open.

### Bug
1. **On a terminal with 16 colors, the gravel and the loam look the same, and five deposits have no texture.**
   - **Input:** `env -u COLORTERM TERM=xterm tmp/main 2`, and then `x`. `TERM=screen`, `tmux` and `linux` give the same colors.
   - **Right answer:** She can tell H (river gravel) from I (dumped loam) and see the edge between them, as she can with 256 colors or with `NO_COLOR=1`. SPEC.md has her follow the edges of deposits, README.md asks only for a terminal of 80 by 22, and src/material.stet says that "each deposit can be told by its texture, with or without color".
   - **What it did:** It drew both as yellow on the same yellow (SGR 33 on 43). In rows 5 to 7 of the trench they make one blank patch that has two letters and no edge, and their samples in the list are alike. In the review's Section, they're one layer. Each of sites 1 to 3,000 has both deposits.
   - The brick floor, the flagstone floor and the stone wall are also drawn in their own background color, so they're blank too. On any of the five, the stretch that `e` follows doesn't show. Go on with `e` `e`: the message says that the brick floor peels away from the wall, but the six squares that should stand out are red on red, like the rest of the floor.

### For the owner to decide
1. **A diagram can contradict the ground, and have "0 wrong records".** On site 2, press `x`, `r` `e` `j`, `r` `j` `g`, `v` `y`. Her diagram has the chalk floor over the cinders over the bottle pit, but the ground shows that pit cut into that floor. So one of her two records is false in every possible history. Both are listed under "the ground can't say which came first", and G over E is only called missed, as if she had left it out. This follows NOTES.md, where each record is judged alone. Should the review say that a chain of her records runs against the ground?

### What was tried
- 200 random digs in the built program at 80 by 22, against a separate model of the ground. It read back all 2,976 maps and sentences in Dug away, each year, letter and coin in Real history, and each cell of all 14 rows of the Section. Nothing differed, and nothing was cut off.
- The colors of all 19 materials with 256 and with 16 colors. Also `NO_COLOR`, `TERM=dumb`, no `TERM`, and `LANG=C`.
- Sequences that end in one of the program's letters, or could be taken for its keys: the keypad, rxvt's arrows, the Linux console's F1, mouse and focus reports, and a terminal's replies. None dug or changed anything. Nor did Ctrl-S, Ctrl-D or Ctrl-\.
- SIGTERM, SIGHUP, SIGINT and SIGQUIT in the middle of a record. Each ends the program at once, and leaves the full screen. Closing the terminal ends it too.
- Walking beside the diagram at 120 columns after a visit to the `d` page, typing in a window that's too small while a record is half made, and a review resized from 400 by 150 to 1 by 1 and then to 80 by 22.

## 2027-01-09, of 48b6a57
No bug was found. Three named gaps could hurt a student, and are for the owner to decide.

### For the owner to decide
1. **One test pit ticks off deposits that she has barely touched.** On site 2, press Space five times. The list shows `✓ B ┴┬ brick floor`, though 135 of its 136 squares are still under the soil. The ticket asks for a tick "once she has dug it all away". NOTES.md asks about this, but its example has her stripping out of sequence. It also happens to a careful student who only probes, for each deposit that her probe passes through and that shows nowhere else. Holding the tick back would need an exception to rule 7.
2. **Keys that are held or typed ahead can lose a find that she never saw.** On site 18, send eight Spaces together, as a slow connection may. The coin of 1630 is uncovered and thrown out, and neither it nor the warning is ever drawn. The screen says only "This is the natural gravel", and the review then counts 1 find dug away. Holding Space, at 30 keys a second, shows the coin and the warning for one key each. On site 7, `x` `f` `x` sent together loses two finds that were never drawn, though it does say so. This follows NOTES.md's "The next [stroke] throws it out", but not the plain sense of rule 10, "I never lose a find that I wasn't shown first". Should a stroke count if it was typed before the find was on the screen?
3. **A true record about a pit can go unmarked.** On site 1625, dig to the gravel and record the cess pit over the burnt thatch that it cuts. The review says "the ground can't say which came first", as README.md warns. She loses no mark, but a teacher would say that a cut gives an order.

### What was tried
- 294 random digs in the built program, from 80 by 22 to 200 by 60, against a separate model of the rules. After each move, it compared the trench, finds, ticks, dates, refusals, edges and the question before a strip. At the end, it compared her diagram and the ground's, every mark, the counts of losses, and each Digging entry with its `!!` or `??`. Nothing differed.
- Sites 0 to 99,999. None panics, has a coin later than its deposit, lacks floors, pits, repairs or ash, or is too big for the list or the section. In 523 a pit has dug a whole deposit away, as NOTES.md says. One of those, site 480, was dug to its review.
- Whether `e` can really reach an edge that makes a strip too soon. In a model of `e`, it could for each of about 620,000 such strips.
- Repeating and erasing records, capitals, `é`, a paste, Ctrl and Shift keys at a prompt, shrinking the window, scrolling after a change of page, a new site after a review, Ctrl-Z in the middle of a record, site numbers in and out of range, and no terminal.
- With 15 deposits and all 105 pairs recorded, 1,000 keys take 1.4 s.
