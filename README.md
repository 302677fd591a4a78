# The Ambitious Necktie

A one-button game. A necktie dreams of promotion, and practices on its sleeping owner.

- **Press** (click, tap, Space or Enter) to wrap the tie where its end is swinging.
- **Hold** until the ring closes, to try the tuck.
- Each finished knot is drawn, named and rated. There are 254, of which 14 are real classics such as the Windsor. Choose a missing one in the collection to be guided through it.
- Meet an occasion's dress code, and you're promoted to a longer and finer cloth. There are six, from a job interview to a coronation.

| Occasion | Tie | Knots to collect | Classic to tie | Symmetry to reach |
|-|-|-|-|-|
| Job interview | 60 cm | 3 | Four-in-Hand | 80% with 4 wraps |
| Board meeting | 80 cm | 6 | Pratt | 80% with 5 wraps |
| Society wedding | 100 cm | 10 | Half-Windsor | 83% with 6 wraps |
| Opera | 120 cm | 14 | St Andrew | 90% with 7 wraps |
| State banquet | 140 cm | 18 | Windsor | 92% with 8 wraps |
| Coronation | 160 cm | 22 | Balthus | 100% with 9 wraps |

The browser keeps the collection and the medals. "Slow swing" halves the speed, at no cost.

It's HTML and SVG, written in Stet, whose pages are experimental. It has only been tried in Chromium, and you need to see the swing to play. With forced colors, as in a high contrast theme, a guide's wraps look like finished ones, and the tape disappears.

    stet run --watch                 # serves it, with Node 22.15 or later
    stet prove --thorough
    stet test --thorough --scripts

## Evenings out

You can attend any occasion that you've won, as often as you like, in that occasion's own tie.

| Occasion | Guests | Clock | Wraps asked for | Wishes in a request |
|-|-|-|-|-|
| Job interview | 3 | 1:30 | 3 or 4 | 1 |
| Board meeting | 4 | 2:00 | 4 or 5 | 1 |
| Society wedding | 5 | 3:00 | 5 or 6 | 1 |
| Opera | 6 | 4:00 | 6 or 7 | 2 |
| State banquet | 7 | 5:00 | 7 or 8 | 2 |
| Coronation | 8 | 6:00 | 8 or 9 | 2 |

- **Guests** come one at a time, and each but the last has a request drawn at random, as in the table. A wish is for the region to begin in, the exact number of center wraps, the side with more cloth, or at least three or four stars.
- **The host** is the last guest, and asks for the classic in the occasion's dress code, by its name and its number of wraps. Offered any other knot, the host spells out its letters, which then stay with the request. If the classic has already pleased someone that evening, the host says so, and makes a random request instead.
- **A knot pleases** if it meets the whole request and hasn't pleased anyone that evening. Otherwise the guest says all that's wrong, and waits. It's collected either way.
- **The clock** runs throughout each try, and stops between tries and while the tab is hidden. "Slow swing" halves its speed. A tuck counts only if its ring closes with time left.
- **The line under the stage** advises finishing or tucking only at the number of wraps that's asked for, and Untie once no knot of that number can be made. It gives no help with wishes or the classic.
- **The window** can be as small as 360 by 600 px, or 660 by 340. In any that's at least one of those, an evening shows the swing, Untie, the clock, the whole request, the guest's reply, the stirs and each side's cloth together, with no scrolling.
- **Stirs** last all evening, and there's no "Guide me". A promotion's announcement and its tie wait until the evening is over.
- **Pleasing the last guest** earns gold with half the time left and no stir, or else silver with a quarter left, or else bronze. The third stir, the clock or "Leave" ends the evening with no medal, and a reload drops it.
- **Each occasion's best medal** is saved as it's earned. Six golds earn a closing story.

These must always hold:

- Every request can be met, with that evening's tie, by a knot that hasn't pleased anyone that evening.
- In a window of those sizes, only the player's own scrolling or a dialog hides the request or the clock.
- A medal is earned only by pleasing every guest in time, and is never lost or lowered.
- The rules of wrapping, tucking, length and discovery hold during an evening too.
- A guest who asks for a classic is pleased by no other knot.
- Only the last guest asks for a knot by name.

## The rules

The rules in the tables below are proved, for every sequence of wraps and presses. The proofs don't reach the following, which are only tested:

- **Input and time:** turning keys, clicks and touches into presses, telling a double click, where a click leaves the focus, noticing an interruption, and measuring how long a press or a frame lasts.
- **What the page shows:** its drawings, figures, words and buttons.
- **Saving:** that each knot, medal and accepted promotion reaches the browser's storage, and comes back from it.
- **The game's own numbers:** the ties' lengths, the dress codes, the clocks, each classic's letters, and the symmetry that each star takes.

The last column has anything else about a rule that's only tested.

### Wraps and presses

| Proved | Where | Only tested |
|-|-|-|
| The same region is never wrapped twice in a row. Any other wrap is taken if it leaves 20 cm of tail, and one that's refused leaves the tie as it was. | tie.stet | |
| A tuck holds exactly when the last three wraps are one side, the other side and the center. | knot.stet, tie.stet | |
| Wraps go over and under in turn, beginning with over. The first uses 6 cm, and each uses 2 cm more than the last. | knot.stet | |
| The knot and the tail together keep the tie's length. Each occasion's tie has room for just the wraps that it promises, and the count of wraps left is exact. | tie.stet, attempt.stet | |
| The end aims left or right just when it's more than 20° to that side. Otherwise it aims at the center. | swing.stet, attempt.stet | The swing's path and speed. |
| A short press wraps the region that it was aimed at, unless that's a repeat or there's no cloth. The end stays still during a press, and for the 0.4 s rest after a move. | attempt.stet | |
| A press that lasts 0.55 s tries the tuck once. That gives the knot that was wrapped if it can hold, and otherwise slips. | attempt.stet | |
| No frame adds more time to a press than has passed since the press began. | game.stet | The time that's added as it's let go. |
| A canceled press does nothing. Nor does a short one that begins in a rest, whether that follows a move or opens a try. | attempt.stet | Which tries open with a rest. |
| A repeat or a slipped tuck adds one stir, and nothing else in a try changes the count. | attempt.stet | |
| A try ends just when a tuck holds, at the third stir, or when the cloth runs out and no tuck would hold. No wrap or tuck follows. | attempt.stet | Starting the next try. |
| Working out a wrap or a tuck never crashes or hangs. | attempt.stet | That the rest of the game doesn't. |
| No tune begins while the sound is off. | sound.stet, app.stet | |

### The collection and promotions

| Proved | Where | Only tested |
|-|-|-|
| Identical wrap sequences are one discovery. Any other is added, and adding loses none. Joining two collections gives just the knots of both. | collection.stet | |
| The page records a knot only once a tuck has made it, and no such knot is too long to be read back from a save. | app.stet, attempt.stet | That nothing else writes to the save, except to put lost knots back. |
| Symmetry is the cloth wrapped on the lighter side as a percentage of that on the heavier, rounded down. | knot.stet | |
| A dress code is met just when all its demands are: enough knots, the classic, and enough symmetry with the given number of wraps. "Your best" is the highest with that number. | career.stet | Recognizing the classic by its letters. |
| Occasions are won in order, and a discovery never takes one away. The tie dreams of the first that isn't won, or else of the last. | career.stet | Ranks. |
| The promotion that's due is the latest that has been won, unless it has been accepted. | career.stet | Announcing it. |

### Evenings

| Proved | Where | Only tested |
|-|-|-|
| An occasion can be attended just when it and all before it are won. | career.stet | That "Attend" goes by this. |
| Every try uses the occasion's own tie, with the same rules for repeats, tucks and length. No stir or time is given back, and no time is taken between tries. | evening.stet | That presses work as they do in practice, and that the clock runs during a try. |
| A random request asks for the tie's most wraps or one fewer, with one wish, or two from the opera on. | request.stet, evening.stet | That two wishes differ in kind, and which requests come up. |
| A waiting guest's request is met by some knot that fits the evening's tie and hasn't pleased anyone. | request.stet, evening.stet | That the game never runs out of requests. |
| Only the last guest can ask for a knot by name, and a guest who does is pleased by no other. Every earlier guest makes a random request, and so does a host whose classic has already pleased. | request.stet, evening.stet | That any other host does ask for the dress code's classic, and that no earlier guest needs it. |
| The classic's letters are hidden as an evening begins. They're given just when its host is offered another knot, and then stay. | evening.stet | |
| A tucked knot pleases just when it meets the whole request and hasn't pleased before. Otherwise the request stays. | request.stet, evening.stet | |
| Checking a knot against a request finds all that's wrong with it, and nothing else. | request.stet | That the guest's complaints are the ones that were found. |
| With three wraps or fewer to go, the advice finds a way to finish at the number that's asked for, whenever there is one. It never finds one that wouldn't work. | advice.stet | Counting the wraps to go, and all other advice. |
| No knot is tucked once the clock has run out, and no wrap or tuck counts after an evening has ended. | evening.stet | Which came first, if the ring closes in the clock's last frame. |
| A medal is earned just when every guest has been pleased, each by a different knot, with time left and under three stirs. Gold needs half the time left and no stir, and silver a quarter left. | evening.stet, medal.stet | |
| Each occasion keeps its better medal. What an evening saves has its medal or a better one, and lowers none that the page shows. | medal.stet, cabinet.stet | Which medal counts as better: gold, then silver, then bronze, then none. |

The proofs in app.stet, cabinet.stet, game.stet and sound.stet rely on Stet's experimental model of a page. Those about symmetry, occasions, requests and evenings assume that the code doesn't crash or hang.

### Also only tested

- Each dress code can be met with its own tie.
- Gold can be earned at every occasion, by a player who never hesitates.
- Holding back guides and promotions during an evening, its announcements, and the closing story.
- That an evening fits the window, in Chromium with its usual size of text.
- There are 254 knots, and each has a name of its own.
- Saving the collection and the medals, with two tabs, a damaged save, full storage or a killed browser. For the last, the tests undo the writes that a kill can undo.
- Starting afresh. test/clearing.py has Chromium clear the site's data under an open game.
- The book's fullest page adds little to the cost of a frame. test/swing_speed.py times that in Chromium. After `stet build`, `SITE=site/tmp/site test/swing_speed.py --rates` gives the frame rates with the processor slowed six times.

A save is checked at run time, whenever it's read. If it's garbled, lists a knot twice, or has one with a repeat, an ending that would slip or more than nine wraps, the collection comes from the spare. If there's none, it starts empty and the player is told. The next save sets the damaged text aside, under the storage key `collection.unread`. Medals are saved apart from the collection, and are treated in the same way, with a spare of their own.

The tests run the code for sound, but nobody has listened to it. The test browsers draw a frame at every step, so a press that begins between two frames is tested without a page.

## Where the brief was silent

- The two sides must come straight before the center, as in a real knot, so left, center, right, center slips.
- A knot may begin in any region, and always begins over. Left and right are the player's, and a mirror image is another discovery.
- Symmetry is the cloth on the lighter side over that on the heavier, rounded down. Wraps take 6, 8, 10 cm and so on, which makes 100% a small puzzle.
- The swing stops while a press lasts, and for 0.4 s after each move. A short press in that rest is ignored, so a double click isn't a repeat.
- A try that the player starts, by going on, Untie, "Guide me", accepting a promotion, or beginning or ending an evening, opens with the same rest. The first try after the page opens has none.
- "Guide me" unties a knot in progress without asking.
- The second half of a double click never wraps the tie, stirs the owner or changes what the next Space does. The stage ignores the pointer for 0.4 s after a click anywhere else. Of two clicks on the stage itself within 0.4 s, the second does nothing unless it's held for a tuck. A third in the same run is an ordinary press.
- Under ten frames a second, the swing, the rest and the ring slow down. A press of 0.55 s still tries the tuck, at the latest when it's let go.
- Space and Enter are left to the browser once two thirds of the stage have been scrolled away.
- After a click or a tap anywhere, Space and Enter work the tie, so long as no dialog is open. The click leaves the focus on the stage or nowhere. "Slow swing", "Sound" and "Stop guiding" bring the stage back into view, as starting a try does. No other click scrolls the page to move the focus. A control that's reached by the keyboard keeps its keys, and gets them back after a dialog that's opened and closed by the keyboard.
- Space or Enter that goes down with Ctrl, Alt or Meta held is left to the browser, and neither presses nor accepts a promotion. A press that has begun ends when its key comes up, whatever is held by then.
- A reload keeps the collection, and drops the knot in progress.
- Each tuck also saves a spare of the collection, which outlasts a crash, and knots that the save loses are put back from it.
- To start afresh, clear all of the site's data, and reload if the game is open. The new game has no knots, medals or accepted promotions.
- An open page can't tell a clearing from the loss of its local storage. So it goes on showing the old game, and a tuck before the reload saves that again. It drops the old game if another tab saves a new one first.
- Clearing only part of the site's data keeps the progress, since that looks like a crash or a lost save. So may a clearing while another tab is frozen or has a save that failed, once a new game is saved. Closing the game's other tabs first avoids that.
- A damaged save with no spare isn't rescued knot by knot. One bad knot empties the collection.
- If the storage is full or refused, the player is told. The knots stay until the page is closed, and are saved with the next tuck once there's room.
- A promotion is announced when the page opens and when the player starts a practice try, until it's accepted in any tab. If several are waiting, the latest is announced, and accepting it accepts them all. There's no fanfare as the page opens, since a browser allows no sound then.
- For a promotion's first second on screen, its button is dimmed and only Escape accepts it. A press that begins in that second doesn't count, however long it's held.
- The count of accepted promotions is saved at each tuck and acceptance, and outlasts a crash. It comes back a moment after the page opens, so a promotion that was accepted just before the crash can flash up until then.
- A collection that was saved without that count announces nothing that it had already won.
- If the storage refuses an acceptance, it holds until the page is closed, and is saved with the next tuck.
- A practice try that hasn't begun takes the longer tie as soon as it's earned in another tab. The announcement waits for the next try.
- An evening's clock keeps real time. So under ten frames a second, when the swing slows down, the clock doesn't. It also runs while the book or the rules are being read.
- The clock shows whole seconds, rounded up. A medal's announcement gives the time left in tenths, rounded down.
- Each occasion has its own guests, who come in the same order with the same lines. A request is drawn by choosing a knot that hasn't pleased and isn't the host's classic, and then wishes that it meets. Two wishes are of different kinds. So nobody at the interview asks for four wraps that begin on the left, which only the Four-in-Hand could give.
- During an evening in a window under 860 px wide or 600 px high, the stage shrinks to fit, and the title, links and options go below it and the cards. Under 860 px wide or 800 px high, the guest's card also shows the wraps so far, the stirs and each side's cloth.
- During an evening, a warning of a damaged save goes below the stage and the cards, and the notice of a failed save goes to the window's top left corner.
- A host who refuses a knot also gives its other faults, as any guest does. The book still shows every collected knot's letters, the classic's among them.
- During an evening, the line under the stage counts the wraps until three are left to go, and then advises the finish.
- A medal is announced when the player goes on from the last knot, by a press, Untie or Leave. Any other end is announced at once. Each announcement has a promotion's first second, but isn't shown again after a reload.
- Untie after a guest is pleased goes on to the next guest. "Leave" doesn't ask first.
- No other evening can be attended, and the closing story can't be read, until an evening is over.
- A guide that was begun before an evening comes back after it, unless its knot was tied there.
- The closing story follows the announcement of the sixth gold, and is then kept with the evenings. Reading it again leaves a knot in progress alone.
- A medal that the storage refuses stays until the page is closed, and is saved with the next tuck. After a crash, medals come back a moment after the page opens.

## The code

It's in site/src, with each file's tests and styles beside it.

- **Rules,** with no vars or views: knot, tie, swing, attempt, catalog, collection, career, request, evening, medal, cast, wording and advice.
- **State:** game, clicks, progress, cabinet, site_data, options and sound.
- **Views:** app, stage, workbench, invitation, guest_card, evenings, announcement, promotion, farewell, closing_story, knot_card, book and house_rules. The SVG scenes are in pictures/.

It uses Stet's look, icons, dialog and tabs. It leaves out shortcuts, which hears a key go down but not come up, and so can't tell a long press. It also leaves out toasts, since the news belongs on the stage where the player is looking, and tooltips, since every control has a label that shows.
