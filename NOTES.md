# Notes

## Open questions
None.

## Rules that must always hold
1. No deposit contains a coin made after it was laid down.
2. A record that would make my sequence circular is refused, and no other record is.
3. I'm never marked wrong about an order that the ground couldn't reveal, whether I recorded it or left it out.
4. The ground never lies to me: what lies on top was laid down later.
5. The review shows all the evidence that I dug away unrecorded, and blames me for no other loss.
6. My diagram shows the order that I recorded, and no other.
7. Until the review, the screen gives away nothing that I haven't uncovered, and no verdict on a strip.
8. An edge never tells me that two deposits have no order, and gives away nothing that's buried.
9. I can read every date in my notebook, however wide my diagram is.
10. I never lose a find that I wasn't shown first.
11. I'm told that I stripped too soon just when an edge could have warned me at that moment.
12. Nothing that I dig, record or erase later changes the verdict on a strip, or its picture.
13. A deposit that I can still walk onto is never ticked.
14. A deposit that I've dug all away is always ticked.
15. I can tell any two deposits apart, with 256 colors, 16 or none.
16. Holding down Space or `x` never loses a find that it uncovered.
17. I'm told that my records can't all be true just when those that aren't marked wrong fit no history that the ground allows.

## Other rules
- The ground reveals that one deposit lies directly on another in some square, and whatever follows from a chain of such contacts. Coins give no order, since an old coin can be dropped at any later time.
- A record that the ground can't settle is marked neither right nor wrong, whatever really happened.
- Those of these records that lie on a circle, when they're taken together with all the ground's contacts, dug away or not, are listed as "Can't all be true", in the order that she made them. None of them counts as wrong, and a record that's marked wrong takes no part in such a circle.
- A deposit keeps one letter even where it shows in separate patches. Letters go by order of discovery, and a record can only name a deposit that has come to light.
- A pit has no context of its own for its cut. Its side gives no order. Only what its fill rests on does, which its steps usually make all that it cuts.
- Whatever a pit's digger turns up goes back in with the fill, so a pit can hold coins far older than itself.
- A site has at least one die and one coin.
- On about one site in 200, a pit has dug a whole deposit away. It's in the real history, but not in the ground's diagram.
- An edge shows an order just when one of its deposits rests directly on the other at that very edge, however thick the upper one is. Any other edge says "you can't tell from here which is later", whether the two only meet or have a third between them.
- The stretch that `e` follows stands out on any deposit, with 256 colors, 16 or none.
- The first stroke at a find uncovers it. The next, by scraping or stripping, throws it out unless it's been bagged. But if it's uncovered where she stands, Space and `x` dig nothing until she has pressed some other key. Such an `x` isn't a strip, so it's never judged and never asks.
- Nothing can tell what she really saw, so for rule 10 an uncovered find counts as shown once she has pressed some other key. Any will do, even one that has no job. The `y` that confirmed the strip doesn't count, and nor does a paste, or a key in a window that's too small.
- Stripping names the deposits that are new, but not what the stripped one lay on.
- The natural gravel can't be dug. There `x` isn't a strip, so it's never judged and never asks.
- A strip is judged by the ground just before it, whatever she has recorded or looked at. It's too soon if any edge of any patch of the deposit would have shown another lying on it, even a square that was left at a find. Otherwise it's not marked if some of the deposit was still buried, and in turn if none was.
- A strip that only uncovers a find, and takes nothing, is judged like any other. A scrape is never judged.
- Strips of one deposit with no other strip between them are one entry in Digging, whatever else she did in between. It stands for the first of them with the worst verdict: too soon, then not marked, then in turn.
- An entry's trench has the letters and uncovered finds of that moment, but no `@`. Nothing hides a `!!` or a `??`.
- Marks counts a deposit once, however often it was stripped too soon.
- `x` asks first, every time, if her diagram puts a deposit that still shows over the one underfoot, directly or by a chain. It goes by her records, true or false, and has no bearing on the verdict. `y` strips, and any other key only closes the question, though Ctrl-C and the terminal's other control keys still work.
- A record needs no evidence, and isn't judged before the review. It can be made after the evidence is gone.
- A diagram leaves out a record that others imply, but the record is kept, and is marked.
- A diagram that's too wide for its panel beside the trench isn't drawn there. The panel says to press `d`, and still lists her records.
- In the notebook, the deposits and their dates are listed beside the diagram if they fit there whole. Otherwise they're under it, and scroll with it.
- A deposit is ticked just when no square of the trench shows it, even after one test pit, and whatever she has recorded, bagged or learned from an edge. So a square that's left at a find holds the tick back, and the gravel is never ticked. If she uncovers more of a ticked deposit, the tick goes until she has dug that away too.
- "Not before" is the latest coin that she has bagged from a deposit, or from any that her own diagram puts beneath it.
- A link is missed if it's a line of the ground's diagram and her records don't imply it, whether or not she dug that far.
- A contact was dug away unrecorded if no square of it is left and her records don't imply its order.
- The review ends the dig. Ending it, starting a new site and quitting by `q` all ask for a `y`, and nothing is saved.
- At 22 rows, a long message hides the second row of keys.
- In a window that's too small, only Ctrl-C and the terminal's other control keys work.
