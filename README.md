# Digging the Tavern Floor

An excavation trainer for the terminal. It invents a tavern's history of floors, pits, repairs and ash, and buries it with dice and dated coins inside. You dig it, and record which deposit lies over which. Your records build a sequence diagram. The review compares that with the real history, and maps the evidence that you dug away unrecorded.

    stet build
    tmp/main        # a random site
    tmp/main 2      # site 2, which is the same for everyone

It needs a terminal of at least 80 by 22. From 120 columns on, your diagram grows beside the trench.

| Key | Does |
|-|-|
| arrows, `h` `j` `k` `l` | Walk |
| Space | Scrape this square, and say what comes up beneath |
| `x` | Strip all that shows of the deposit underfoot |
| `e` | Follow its edge, to see if it laps over its neighbor or runs beneath it |
| `f`, `b` | Go to the nearest uncovered find, and bag it |
| `r` and two letters | Record that the first deposit lies over the second |
| `u` and two letters | Erase that record |
| `d` | Show your diagram, records and finds |
| `v` | End the dig and see the review. Left and Right turn its pages |
| `?`, `q` | Help, and quit |

To start, press `x` to take off the soil, and then `r` `a` `b` to record that it lay over B. Follow edges with `e` until you find a deposit that nothing covers. Record what it lies on, strip it, and go on to the next.

## What's proved
- No deposit on any site contains a coin made after it was laid down, and no deposit lies over a later one (src/site.stet).
- Your records never make a circle. A record is refused only if it would close one, and a refusal changes none of the others (src/diagram.stet).
- A record is marked wrong only if the opposite holds in every history that could have left those layers, the real one included. A link is called missed only if it holds in every such history and your records don't imply it (src/marking.stet).
- A record is marked right just when a chain of contacts in the ground runs its way, and wrong just when one runs the other way.

## What's only tested
- That your keys make the record that you meant, and that the screen shows the marks, dates and diagrams as they were worked out. Drawn diagrams are read back, line by line.
- That the review lists every missed link, and just the contacts and finds that you dug away unrecorded.
- That edges and scrapes tell the truth, and that the screen gives away nothing that's still buried.
- That every tavern has floors, pits, repairs and ash, and fits on the screen.

Indexes and arithmetic that the compiler didn't prove are checked as the program runs.
