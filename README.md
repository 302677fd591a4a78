# The Ambitious Necktie

A one-button game. A necktie dreams of promotion, and practices on its sleeping owner.

- **Press** (click, tap, Space or Enter) to wrap the tie where its end is swinging.
- **Hold** until the ring closes, to try the tuck.
- Each finished knot is drawn, named and rated. There are 254, of which 14 are real classics such as the Windsor. Choose a missing one in the collection to be guided through it.
- Meet an occasion's dress code, and you're promoted to a longer and finer cloth. There are six, from a job interview to a coronation.

| Occasion | Tie | Knots to collect | Classic to tie | Symmetry to reach |
|-|-|-|-|-|
| Job interview | 60 cm | 3 | Four-in-Hand | 80% with 4 wraps |
| Board meeting | 80 cm | 6 | Pratt | 80% with 5 wraps |
| Society wedding | 100 cm | 10 | Half-Windsor | 83% with 6 wraps |
| Opera | 120 cm | 14 | St Andrew | 90% with 7 wraps |
| State banquet | 140 cm | 18 | Windsor | 92% with 8 wraps |
| Coronation | 160 cm | 22 | Balthus | 100% with 9 wraps |

The browser keeps the collection. "Slow swing" halves the speed, at no cost.

It's HTML and SVG, written in Stet, whose pages are experimental. It has only been tried in Chromium, and you need to see the swing to play.

    stet run --watch                 # serves it, with Node 22.15 or later
    stet prove --thorough
    stet test --thorough --scripts

## The rules

These are proved for every sequence of wraps:

| Rule | Where |
|-|-|
| The same region is never wrapped twice in a row. Any other wrap is taken if it leaves 20 cm of tail, and one that's refused leaves the tie as it was. | tie.stet |
| A tuck holds exactly when the last three wraps are one side, the other side and the center. | knot.stet, tie.stet |
| Wraps go over and under in turn, and each uses more cloth than the last. | knot.stet |
| The knot and the tail together keep the tie's length. | tie.stet |
| A tuck gives the knot that was wrapped, and no wrap or tuck follows the end of a try. | attempt.stet |
| Identical wrap sequences are one discovery. Any other is added, and adding loses none. | collection.stet |
| Occasions are won in order, and a discovery never takes one away. | career.stet |
| Symmetry is from 0 to 100%, and is 100% just when the two sides' totals are equal. Adding up each side is only tested. | knot.stet |

These are only tested:

- A press wraps in the region that's lit, a long one tucks, and one that's interrupted does nothing.
- A repeated wrap or a slipped tuck stirs the owner. A try ends at the third stir, or when the cloth runs out and no tuck would hold.
- What meets a dress code, and that each can be met with its own tie.
- Every knot has a name of its own.
- The figures, advice and drawings that the page shows.
- Saving, with two tabs, a damaged save or full storage. A save that breaks a rule is set aside, and the collection starts empty.

The tests run the code for sound, but nobody has listened to it.

## Where the brief was silent

- The two sides have to come straight before the center, as in a real knot, so left, center, right, center slips.
- A knot may begin in any region, and always begins over. Left and right are the player's, and a mirror image is another discovery.
- Symmetry is the cloth on the lighter side over that on the heavier, rounded down. Wraps take 6, 8, 10 cm and so on, which makes 100% a small puzzle.
- The swing stops while a press lasts, and for 0.4 s after each move. A short press in that rest is ignored, so a double click isn't a repeat.
- A reload keeps the collection, and drops the knot in progress.

## The code

It's in site/src, with each file's tests and styles beside it.

- **Rules,** with no vars or views: knot, tie, swing, attempt, catalog, collection, career and advice.
- **State:** game, progress, options and sound.
- **Views:** app, stage, workbench, invitation, promotion, knot_card, book and house_rules. The SVG scenes are in pictures/.

It uses Stet's look, icons, dialog and tabs. It leaves out shortcuts, which hears a key go down but not come up, and so can't tell a long press. It also leaves out toasts, since the news belongs on the stage where the player is looking, and tooltips, since every control has a label that shows.
