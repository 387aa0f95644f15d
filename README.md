# Digging the Tavern Floor

This is an excavation trainer for the terminal. It gives archaeology students a site that they can ruin harmlessly. It invents a tavern's history of floors, pits, repairs and ash, and buries it with dice and dated coins inside.

Each layer or fill is called a deposit. Your job is to work out which deposit lies over which, and to record that before you dig the evidence away. Your records build a sequence diagram. At the end, a review compares your diagram with the real history, and maps the evidence that you dug away unrecorded.

## Your first dig
You need a terminal of at least 80 columns by 22 rows. Build the program, and start it on site 2:

    stet build
    tmp/main 2

A numbered site is the same for everyone. If you leave the number out, you get a random one.

You see the trench from above, and you are the `@`. At first there's only garden soil, which is deposit A. Each deposit gets the next letter when it comes to light, so the letters say nothing about the real order. Now press these keys:

| Press | To | You then see |
|-|-|-|
| `x` | Strip the soil | Deposits B to M appear, and the message ends "You stop at 1 find: f goes there, and b bags it." |
| `f` `b` | Go to the find, and bag it | "Bagged from A (garden soil): a loaded bone die. It always rolls a six." |
| `x` | Strip the square that held it | "You take 1 bucket of A (garden soil) away." A gets a `✓` in the list. |
| `r` `a` `j` | Record that the soil lay over the cinders | "Recorded: A (garden soil) lies over J (cinders)." |
| `j` `j` `h` `h` `h` | Walk two squares down and three left | "You're on J (cinders)." |
| `e` | Follow the edge of the cinders | "Along this edge, J (cinders) thins out and peels away from B (brick floor)." |
| `r` `j` `b` | Record what the edge showed | "Recorded: J (cinders) lies over B (brick floor)." |
| `x` | Strip the cinders | "You take 47 buckets of J (cinders) away." You stop at another find. |
| `f` `b` `x` | Bag it, and strip its square | "You take 1 bucket of J (cinders) away." |
| `d` | Open your notebook | Your diagram has `[A]` over `[J]` over `[B]`. |
| `v` `y` | End the dig | The review opens at Marks. |

Marks begins:

    Your diagram has 2 of the ground's 19 links, with 0 wrong records.
    You dug away 10 contacts and 0 finds unrecorded.
    You stripped 0 deposits too soon.

A contact is where one deposit rests directly on another. You lost ten because the soil also lay on ten deposits that your diagram doesn't put beneath it. Press Right twice to see where each contact was, starting with "A over C (oyster pit)". Then press `q` `y` to quit.

A whole dig goes on in the same way. Follow edges until you find a deposit that nothing covers. Record what it lies on, strip it, bag its finds, and go on to the next, until only the natural gravel is left.

## The keys
| Key | Does |
|-|-|
| arrows, `h` `j` `k` `l` | Walk |
| Space | Scrape this square, and say what comes up beneath |
| `x` | Strip all that shows of the deposit underfoot |
| `e` | Follow its edge, to see if it laps over its neighbor or runs beneath it |
| `f`, `b` | Go to the nearest uncovered find, and bag it |
| `r` and two letters | Record that the first deposit lies over the second |
| `u` and two letters | Erase that record |
| `d` | Show your diagram, dates, records and finds |
| `v` | End the dig and see the review. Left and Right turn its pages |
| `n` | From the review, start on a new site |
| `?`, `q` | Help, and quit |

Ending the dig, starting a new site and quitting all ask for a `y`. You can't dig or record once you've seen the review, and nothing is saved.

## As you dig
### Finds and dates
A stroke is a press of Space or `x`. The first stroke at a find only uncovers it, and a coin then shows as `$` and a die as `⚄`. The next stroke there throws the find out, unless you've bagged it.

If you uncover a find in the square where you stand, your trowel stops. Space and `x` then dig nothing until you've pressed some other key, so holding either down never loses a find that it uncovered. A find that's uncovered in another square doesn't hold you up.

A deposit can't be older than a coin in it. So the "Not before" column gives the latest coin that you've bagged from each deposit, or from any that your own diagram puts beneath it.

### Edges
An edge shows an order only where one deposit rests directly on the other. Any other edge says "you can't tell from here which is later". The two may still have an order, as when a third is between them.

### Records
A record that would make your sequence circular is refused. Nothing tells you whether a record is true until the review. From 120 columns on, your diagram grows beside the trench, where Page Up and Page Down scroll it.

If your diagram puts a deposit that still shows over the one underfoot, directly or by a chain, `x` asks every time before it strips. Then `y` strips, and any other key only closes the question. The question goes by your records, true or false, and has no bearing on the review's verdict.

### Ticks
A `✓` in the list of deposits means that you've dug away all that shows of one. A single square that's left standing at a find holds the tick back, bagged or not, and the natural gravel is never ticked. A ticked deposit keeps its letter and its date, and you can still name it in a record.

## The review
| Page | Shows |
|-|-|
| Marks | Your totals, the verdict on each record, and the links that you missed |
| Diagrams | Your diagram, and the one that the ground could have shown |
| Dug away | Where each contact and find was that you dug away unrecorded |
| Digging | Whether you stripped each deposit in turn |
| Real history | What really happened, with the years and the coins |
| Section | A slice through the site as it was before you dug |

### Marks
A record is right if a chain of contacts runs its way, and wrong if one runs the other way. If the ground can't settle a record, it's marked neither right nor wrong, whatever really happened.

A link is a line of the ground's diagram. You've missed it if your records don't imply it, whether or not you dug that far. A contact was dug away unrecorded if no square of it is left and your records don't imply its order.

### Digging
An excavator takes off the latest deposit first. This page judges each strip by the ground just before it, whatever you had recorded or looked at, and shows the trench as it then stood. Up and Down choose a strip. The verdicts go from worst to best:

| Verdict | Means | In the trench |
|-|-|-|
| too soon | An edge of some patch of the deposit would have shown another lying on it. A square that you left standing at a find counts too | `!!` at those edges |
| not marked | No edge would have, but some of the deposit was still buried | `??` where it was buried |
| in turn | Nothing lay on it | |

Marks counts each deposit that you stripped too soon, once. Scraping by Space is a probe, and is never judged.

## Fine points and limits
- **Colors.** The program works with 256 colors, 16 or none. Having 16 colors means having 16 backgrounds too. If your terminal has fewer, set `NO_COLOR`, as in `NO_COLOR=1 tmp/main 2`, and tell the deposits apart by their textures.
- **Keys that are typed ahead.** The program can't tell what you really saw. So keys such as `x` `f` `x`, typed ahead of the screen, can lose a find before it's drawn.
- **An `x` that isn't a strip.** On the natural gravel, which can't be dug, or while your trowel is stopped at a find, `x` is never judged and never asks.
- **A run of strips.** Strips of one deposit with no other strip between them are one entry in Digging, whatever else you did in between. The entry stands for the first of them with the worst verdict.
- **A tick knows no more than you can see.** It doesn't promise that none of the deposit is buried under another. If you uncover more, the tick goes until you've dug that away too.
- **Records that can't all be true.** The review takes the records that the ground can't settle together with all of the ground's contacts, dug away or not. Any of those records that then lie on a circle are listed under "Can't all be true", and the rest under "Not marked". None of them counts as wrong, since the ground can't say which is false. On site 2, for example, the bottle pit is cut into the chalk floor, so the floor can't be over the cinders if they're over the pit.
- **A pit's side gives no order.** Only what its fill rests on does. So on about one site in 2,000, a pit cuts a layer and yet a true record of that is marked neither right nor wrong, as with the cess pit and the burnt thatch on site 1625.

## What's proved
The proofs are about what the program works out, and not about its keys or its screen. They don't rule out a panic, which is an internal error. The next section has what they leave out.

- **The ground** (src/site.stet). No deposit on any site contains a coin made after it was laid down, and no deposit lies over a later one.
- **Your records** (src/diagram.stet) never make a circle. A record is refused only if it would close one, and a refusal changes none of the others.
- **Your marks** (src/marking.stet, src/review.stet). Each record is marked right just when a chain of contacts runs its way, and wrong just when one runs the other way. The missed links are just the lines of the ground's diagram that your records don't imply. If there are none, you have the ground's whole order.
- **Records that can't all be true** (the same files). Some records are listed so just when those that aren't marked wrong fit no history that could have left those layers. They're just the ones that the ground can't settle and that lie on a circle with such records and the ground's contacts.
- **Fairness** (the same files). A record is marked wrong only if it's false in every history that could have left those layers, the real one included. A link is called missed or dug away only if it's true in every such history.
- **Lost evidence** (src/review.stet). The review has every contact that you dug away entirely and that your records don't imply, with just the squares where it was. It has every find that you dug away unbagged, and no other losses.
- **The review** (src/app.stet) is always of your dig as it stands.
- **A diagram's lines** (src/order.stet) give exactly the order that you recorded, or that the ground shows. None is a shortcut past another deposit.
- **"Not before"** (src/dig.stet) is the date of the latest coin that you've bagged from a deposit, or from any that your records now put beneath it. If your records are true, it's never later than the deposit.
- **Letters and labels** (src/dig.stet). A deposit has a letter just when you've dug down to it. Each find in your bag came from the deposit on its label, and is bagged once.
- **Stripping** (src/dig.stet) takes nothing but the deposit underfoot. It takes all that shows of it, except in squares where it has just uncovered a find, and it never takes the natural gravel.
- **Finds** (src/dig.stet, src/app.stet, src/strokes.stet). A scrape or a strip throws out only finds that were already uncovered. A stroke stops your trowel just when it uncovers a find where you stand, and a stopped trowel digs nothing and asks nothing. A find that it uncovers elsewhere is out of reach until you move.
- **Edges** (src/edge.stet). All along the stretch that you follow, an edge shows an order just when one of its deposits rests directly on the other there, however thick the upper one is. You always get an edge if the deposit underfoot meets another.
- **What's judged** (src/app.stet, src/strokes.stet). A strip is judged by the ground just before it, and nothing that you do later changes that. Only strips are judged, and `x` on the gravel isn't one.
- **Verdicts on strips** (src/edge.stet, src/digging.stet, src/review.stet). Each entry in Digging is one of your strips, with the verdict and the squares that the table above gives. A deposit counts as stripped too soon, and has such an entry, just when an edge could have warned you at one of its strips. What's said to have lain on it really is later, and the latest deposit that's left is always in turn.
- **The question before a strip** (src/strokes.stet, src/dig.stet) is asked just when your records put a deposit that still shows over the one underfoot, unless you're on the gravel or your trowel is stopped at a find. It names just those deposits, and asking digs nothing.
- **Ticks** (src/dig.stet). A deposit is ticked just when no square shows it. So one that you can walk onto is never ticked, one that you've dug all away always is, and the natural gravel never is. A ticked deposit may still be almost all buried, as when you've only scraped through one square of it.

## What's only tested
`stet test` checks these on examples and on generated digs. They aren't proved.

### What the proofs leave out
- Each loss is listed only once (src/review.tests).
- A strip reports the right counts of buckets and finds (src/dig.tests).
- Any key but Space and `x` frees a stopped trowel, and no run of those two keys loses a find that it uncovered (src/held_keys.tests).
- `e` picks the right edge to follow, and goes on from where it stopped (src/edge.tests).
- Digging lists its entries in order, and each stands for the right strip of a run (src/digging.tests).
- Every tavern has floors, pits, repairs and ash (src/history.tests), and fits on the screen (src/view.tests).

### The keys and the screen
- Each key does its job and says what it did (src/strokes.tests, src/following_edges.tests, src/records.tests, src/strip_question.tests, src/help.tests, src/view.tests). The example above runs as shown (src/walkthrough.tests).
- An uncovered find is drawn, and no single key both uncovers a find and loses it (src/strokes.tests).
- The screen gives away nothing that's still buried. Generated digs are typed again on a twin site, which has what was uncovered, but other years, another order of events, and other deposits and finds below. Text and colors have to match after every move (src/buried.tests).
- No verdict on a strip shows before the review. The twin sites check that too, since a verdict depends on what's buried.
- The diagrams are drawn truly. They're read back, line by line, from beside the trench, the notebook and the review, with 15 deposits, which is the most that a site has. The tallest and widest are read by scrolling at 80 by 22 (src/drawn_diagrams.tests).
- The screen shows the dates as they were worked out. The notebook has "Not before" and each deposit's letter, name and year, with a diagram of any width, from 80 to 120 columns (src/dates.tests).
- The list has the same ticks beside the trench, beside the diagram and under it (src/ticks.tests).
- The review shows the marks and the map of each loss as they were worked out. The real history and the section are checked on examples (src/review_view.tests).
- Digging shows each entry, its sentence and the trench that you saw, whatever you did later. It's read back at 80 by 22, with hundreds of entries and with the longest sentence (src/review_view.tests).
- Each material shows a texture of its own with 256 colors, 16 or none, and a followed stretch of edge stands out on it. Nothing on a page is drawn in its own background color. The screen is read back from a terminal emulator (src/palettes.tests).
- A message (src/view.tests) or a question (src/strip_question.tests) is shown whole at 80 by 22.
- No key but Ctrl-C ends the dig or leaves the review without asking (src/view.tests).

## What's checked as it runs
- A site has at least one die and one coin. If it lacks either, it's invented again.
- No command walks, digs or records once there's a review.
- Any index or arithmetic that the compiler didn't prove safe is checked where it's used.
