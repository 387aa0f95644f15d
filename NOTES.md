# Notes

## Open questions
None.

## Rules that must always hold
1. No deposit contains a coin made after it was laid down.
2. A record that would make my sequence circular is refused, and no other record is.
3. I'm never marked wrong about an order that the ground couldn't reveal, whether I recorded it or left it out.
4. The ground never lies to me: what lies on top was laid down later.
5. The review shows all the evidence that I dug away unrecorded, and blames me for no other loss.
6. My diagram shows the order that I recorded, and no other.
7. Until the review, the screen gives away nothing that I haven't uncovered, and no verdict on a strip.
8. An edge never tells me that two deposits have no order, and gives away nothing that's buried.
9. I can read every date in my notebook, however wide my diagram is.
10. I never lose a find that I wasn't shown first, so holding down Space or `x` never loses one that it uncovered. Nothing can tell what I really saw, so an uncovered find counts as shown once I've pressed some other key, even one that has no job. The `y` that confirmed the strip doesn't count, and nor does a paste, or a key in a window that's too small.
11. I'm told that I stripped too soon just when an edge could have warned me at that moment.
12. Nothing that I dig, record or erase later changes the verdict on a strip, or its picture.
13. A deposit is ticked just when no square of the trench shows it, even after one test pit, and whatever I've recorded, bagged or learned from an edge. So one that I can still walk onto is never ticked, and one that I've dug all away always is.
14. I can tell any two deposits apart, with 256 colors, 16 or none.
15. I'm told that my records can't all be true just when those that aren't marked wrong fit no history that the ground allows.

## Other rules
These are the ones that neither SPEC.md nor README.md gives.

- Coins give no order, since an old coin can be dropped at any later time.
- A pit's cut has no letter of its own, and its sides go down in steps, so its fill usually rests on all that it cuts. Whatever its digger turns up goes back in with the fill, so a pit can hold coins far older than itself.
- On about one site in 200, a pit has dug a whole deposit away. It's in the real history, but not in the ground's diagram.
- A deposit keeps one letter even where it shows in separate patches.
- Stripping names the deposits that are new, but not what the stripped one lay on.
- A strip that only uncovers a find, and takes nothing, is judged like any other.
- In Digging, an entry's trench has the letters and uncovered finds of that moment, but no `@`. Nothing hides a `!!` or a `??`.
- A record can only name a deposit that has come to light. It needs no evidence, and can be made after the evidence is gone.
- A diagram leaves out a record that others imply, but the record is kept, and is marked.
- The records that can't all be true are listed in the order that she made them.
- A diagram that's too wide for its panel beside the trench isn't drawn there. The panel says to press `d`, and still lists her records.
- In the notebook, the deposits and their dates are listed beside the diagram if they fit there whole. Otherwise they're under it, and scroll with it.
- At 22 rows, a long message hides the second row of keys.
- Ctrl-C and the terminal's other control keys still work while a question is open. In a window that's too small, they're the only keys that do.
