# Notes

## Open questions
- **What can the ground reveal?** We take it to be that one deposit lies directly on another in some square, and whatever follows from a chain of such contacts. Coins reveal no order, since an old coin can be dropped at any later time.
- **Is a lucky guess right?** A record that the ground can't settle is marked neither right nor wrong, whatever really happened.

## Rules that must always hold
1. No deposit contains a coin made after it was laid down.
2. A record that would make my sequence circular is refused, and no other record is.
3. I'm never marked wrong about an order that the ground couldn't reveal, whether I recorded it or left it out.
4. The ground never lies to me: what lies on top was laid down later.
5. The review shows all the evidence that I dug away unrecorded, and blames me for nothing else.
6. My diagram shows the order that I recorded, and no other.
7. Until the review, the screen gives away nothing that I haven't uncovered.
