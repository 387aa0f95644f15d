# Digging the Tavern Floor

An excavation trainer for the terminal. It invents a tavern's history of floors, pits, repairs and ash, and buries it with dice and dated coins inside. You dig it, and record which deposit lies over which. Your records build a sequence diagram. The review compares that with the real history, and maps the evidence that you dug away unrecorded.

    stet build
    tmp/main        # a random site
    tmp/main 2      # site 2, which is the same for everyone

It needs a terminal of at least 80 by 22, with 256 colors, 16 or none. From 120 columns on, your diagram grows beside the trench.

| Key | Does |
|-|-|
| arrows, `h` `j` `k` `l` | Walk |
| Space | Scrape this square, and say what comes up beneath |
| `x` | Strip all that shows of the deposit underfoot |
| `e` | Follow its edge, to see if it laps over its neighbor or runs beneath it |
| `f`, `b` | Go to the nearest uncovered find, and bag it |
| `r` and two letters | Record that the first deposit lies over the second |
| `u` and two letters | Erase that record |
| `d` | Show your diagram, dates, records and finds |
| `v` | End the dig and see the review. Left and Right turn its pages |
| `n` | From the review, start on a new site |
| `?`, `q` | Help, and quit |

To start, press `x` to take off the soil, and then `r` `a` `b` to record that it lay over B. Follow edges with `e` until you find a deposit that nothing covers. Record what it lies on, strip it, and go on to the next.

An edge shows an order only where one deposit rests directly on the other. Two deposits may have an order that their edge doesn't show, as when a third is between them.

A pit's side gives no order. Only what its fill rests on does. So on about one site in 2,000, a pit cuts a layer and yet a true record of that is marked neither right nor wrong, as with the cess pit and the burnt thatch on site 1625.

The review also takes the records that the ground can't settle together with all of the ground's contacts. Any that then lie on a circle are listed under "Can't all be true". None of them counts as wrong, since the ground can't say which is false. On site 2, for example, the bottle pit is cut into the chalk floor, so the floor can't be over the cinders if they're over the pit.

## Finds
The first stroke at a find only uncovers it. If that's in the square where you stand, Space and `x` dig nothing until you've pressed some other key, so holding either down never loses a find that it uncovered. Such an `x` isn't a strip, so it's never judged and never asks. A find that's uncovered in another square doesn't hold you up.

After any other key, a stroke throws out a find that you haven't bagged. The program can't tell what you really saw, so other keys that are typed ahead, such as `x` `f` `x`, can still lose a find before it's drawn.

## Ticks
A `✓` in the list of deposits means that you've dug away all that shows of one. A single square that's left standing at a find holds the tick back, bagged or not, and the natural gravel is never ticked. A ticked deposit keeps its letter and its date, and you can still name it in a record.

The tick knows no more than you can see, so it doesn't promise that none of the deposit is buried under another. If you uncover more, the tick goes until you've dug that away too.

## Digging in sequence
An excavator takes off the latest deposit first. The review's Digging page judges each strip by the ground just before it, whatever you had recorded or looked at, and shows the trench as it then stood. Up and Down choose a strip.

| Verdict | Means | In the trench |
|-|-|-|
| too soon | An edge of some patch of the deposit would have shown another lying on it. A square that you left standing at a find counts too | `!!` at those edges |
| not marked | No edge would have, but some of the deposit was still buried | `??` where it was buried |
| in turn | Nothing lay on it | |

Strips of one deposit with no other strip between them are one entry, which stands for the first of them with the worst verdict. Marks counts the deposits that you stripped too soon. Scraping by Space is a probe, and is never judged.

If your own diagram puts a deposit that still shows over the one underfoot, `x` asks before it strips. That goes by your records, true or false, and has no bearing on the verdict.

## What's proved
The proofs are about what the program works out. That each key does the right job, and that the screen shows the answers truly, is only tested. Nor do the proofs rule out a panic, which is an internal error.

- **The ground** (src/site.stet). No deposit on any site contains a coin made after it was laid down, and no deposit lies over a later one.
- **Your records** (src/diagram.stet) never make a circle. A record is refused only if it would close one, and a refusal changes none of the others.
- **Your marks** (src/marking.stet, src/review.stet). A contact is where one deposit rests directly on another. Each record is marked right just when a chain of contacts runs its way, and wrong just when one runs the other way. The missed links are just the lines of the ground's diagram that your records don't imply. If there are none, you have the ground's whole order.
- **Records that can't all be true** (the same files). Some records are listed so just when those that aren't marked wrong fit no history that could have left those layers. They're just the ones that the ground can't settle and that lie on a circle with such records and the ground's contacts.
- **Fairness** (the same files). A record is marked wrong only if it's false in every history that could have left those layers, the real one included. A link is called missed or dug away only if it's true in every such history.
- **Lost evidence** (src/review.stet). The review has every contact that you dug away entirely and that your records don't imply, with just the squares where it was. It has every find that you dug away unbagged, and no other losses. That each is listed only once is only tested.
- **The review** (src/app.stet) is always of your dig as it stands.
- **A diagram's lines** (src/order.stet) give exactly the order that you recorded, or that the ground shows. None is a shortcut past another deposit.
- **"Not before"** (src/dig.stet) is the date of the latest coin that you've bagged from a deposit, or from any that your records now put beneath it. If your records are true, it's never later than the deposit.
- **Letters and labels** (src/dig.stet). A deposit has a letter just when you've dug down to it. Each find in your bag came from the deposit on its label, and is bagged once.
- **Stripping** (src/dig.stet) takes nothing but the deposit underfoot. It takes all that shows of it, except in squares where it has just uncovered a find, and it never takes the natural gravel. The counts that it reports are only tested.
- **Finds** (src/dig.stet, src/app.stet). A scrape or a strip throws out only finds that were already uncovered. A stroke stops your trowel just when it uncovers a find where you stand, and a stopped trowel digs nothing and asks nothing. A find that it uncovers elsewhere is out of reach until you move. Which keys free the trowel is only tested, and other keys that are typed ahead can still lose a find that you never saw.
- **Edges** (src/edge.stet). All along the stretch that you follow, an edge shows an order just when one of its deposits rests directly on the other there, however thick the upper one is. You always get an edge if the deposit underfoot meets another. Which edge you get is only tested.
- **What's judged** (src/app.stet). A strip is judged by the ground just before it, and nothing that you do later changes that. Only strips are judged, and `x` on the gravel isn't one.
- **Verdicts on strips** (src/edge.stet, src/digging.stet, src/review.stet). Each entry in Digging is one of your strips, with the verdict and the squares that the table above gives. A deposit counts as stripped too soon, and has such an entry, just when an edge could have warned you at one of its strips. What's said to have lain on it really is later, and the latest deposit that's left is always in turn. The order of the entries is only tested, and so is which strip an entry stands for when you strip a deposit several times running.
- **The question before a strip** (src/app.stet, src/dig.stet) is asked just when your records put a deposit that still shows over the one underfoot, unless you're on the gravel or your trowel is stopped at a find. It names just those deposits, and asking digs nothing.
- **Ticks** (src/dig.stet). A deposit is ticked just when no square shows it. So one that you can walk onto is never ticked, one that you've dug all away always is, and the natural gravel never is. A ticked deposit may still be almost all buried, as when you've only scraped through one square of it.

## What's only tested
- That an uncovered find is drawn, and that no single key both uncovers a find and loses it (src/view.tests).
- That no run of Space and `x` loses a find that it uncovered, and that any other key lets you dig on (src/held_keys.tests).
- That the screen gives away nothing that's still buried. Generated digs are typed again on a twin site, which has what was uncovered, but other years, another order of events, and other deposits and finds below. Text and colors have to match after every move (src/buried.tests).
- That no verdict on a strip shows before the review. The twin sites check that too, since a verdict depends on what's buried.
- That the diagrams are drawn truly. They're read back, line by line, from beside the trench, the notebook and the review, with 15 deposits, which is the most that a site has. The tallest and widest are read by scrolling at 80 by 22 (src/view.tests).
- That the notebook has "Not before" and each deposit's letter, name and year, with a diagram of any width, from 80 to 120 columns (src/view.tests).
- That the list has the same ticks beside the trench, beside the diagram and under it (src/view.tests).
- That the screen shows the dates (src/view.tests), and the marks and the map of each loss (src/review_view.tests), as they were worked out.
- That Digging shows each entry, its sentence and the trench that you saw, whatever you did later. It's read back at 80 by 22, with hundreds of entries and with the longest sentence (src/review_view.tests).
- That each material shows a texture of its own with 256 colors, 16 or none, that a followed stretch stands out on it, and that nothing on a page is drawn in its own background color. The screen is read back from a terminal emulator (src/palettes.tests).
- That a message or a question is shown whole at 80 by 22, and that no key but Ctrl-C ends the dig or leaves the review without asking (src/view.tests).
- What a scrape says, the real history and the section, on a hand-made site.
- That every tavern has floors, pits, repairs and ash, and fits on the screen.

## What's checked as it runs
- That a site has at least one die and one coin. If it lacks either, it's invented again.
- That no command walks, digs or records once there's a review.
- Indexes and arithmetic that the compiler didn't prove.
