# The Ambitious Necktie

This is a one-button game for a web browser. You play a necktie that dreams of promotion, and practices its knots on its sleeping owner. There are 254 knots to collect, of which 14 are real classics such as the Windsor. They win you six occasions, from a job interview to a coronation, and you can then attend each one for a medal.

## Tie your first knot

You need Stet, and Node 22.15 or later. Run this in the project's folder, and open http://127.0.0.1:8080.

    stet run --watch

The tie's end swings across three regions, and the one that it's in lights up. A short press wraps it there. You can press with Space or Enter, or click or tap the picture, which is called the stage.

1. Press when "Left" is lit. The line under the stage says "To finish, wrap right and then center."
2. Press when "Right" is lit. It says "Wrap the center, and a tuck will hold."
3. Press when "Center" is lit. It says "Now press and hold until the ring closes, to tuck."
4. Hold until the ring closes. It says "It holds! Press to go on."

A card now shows "New discovery!", "The Oriental" and "Respectable: 75% symmetry", and the top of the page says "Collection: 1".

If you go wrong, "Untie" starts another try. "Slow swing" halves the speed at no cost, and "Guide me" leads you through a knot that you lack.

## Rules that must always hold

The first three are from the brief, SPEC.md, and hold both in practice and on an evening out. These are proved:

- The same region is never wrapped twice in a row, and a tuck holds only after a wrap to each side and then the center.
- Identical wrap sequences count as one discovery.
- The knot and the tail together keep the tie's length.
- Every request that a guest makes can be met, with that evening's tie, by a knot that hasn't pleased anyone that evening.
- Only the last guest asks for a knot by name, and a guest who does is pleased by no other.
- A medal is earned only by pleasing every guest in time.

These are only tested:

- A medal is never lost or lowered, and a crash costs no knot or medal. Part of this is proved, as "Saves" says below.
- Every collection that the game has saved still opens, with the same knots and rank.
- Neither a reload nor a hasty press costs a promotion's story, and one that's been accepted isn't announced again.
- The second half of a double click never wraps the tie, stirs the owner or changes what the next Space does.
- In a window of at least 360 by 600 px, or 660 by 340, only the player's own scrolling or a dialog hides an evening's request or clock.

## What is proved, and what is only tested

A rule that's proved holds for every sequence of wraps and presses. A rule that's only tested holds in the cases that the tests try. Each list of rules says which it is, and these commands check them all:

    stet prove --thorough
    stet test --thorough --scripts

The proofs cover the game's logic, but not what feeds it or shows it. So these are only tested, even where a proved rule relies on them:

- Keys, clicks and touches become presses, and presses and frames are timed correctly.
- The page shows the right drawings, figures, words and buttons, and plays the right notes.
- What's saved reaches the browser's storage, and comes back from it.
- The game's own numbers are right, such as the tables below, each classic's letters and the symmetry that each star takes.

The proofs about saving, sound and frames rely on Stet's experimental model of a page. Those about symmetry, occasions, requests, evenings and advice assume that the code doesn't crash or hang. Working out a wrap or a tuck is proved to do neither.

## The other rules

### Knots and tries

These are proved:

- A tuck holds exactly when the last three wraps are one side, the other side and the center. So left, center, right, center slips.
- Wraps go over and under in turn, beginning with over in any region. The first uses 6 cm, and each uses 2 cm more than the last.
- Any wrap but a repeat is taken if it leaves 20 cm of tail, and one that's refused changes nothing in the tie. Each tie has room for just the wraps that its occasion promises, and the count of wraps left is exact.
- The end aims left or right just when it's more than 20° to that side. It stays still during a press, and for a rest of 0.4 s after each move.
- A short press tries a wrap where the end is aimed, unless it's canceled or begins in a rest. One that lasts 0.55 s tries the tuck once, and no frame counts time from before it began. The time that's added as it's let go is only tested.
- A repeat or a slipped tuck stirs the owner, and nothing else does. A try ends just when a tuck holds, at the third stir, or when the cloth runs out and no tuck would hold. No move follows.
- Symmetry is the cloth on the lighter side as a percentage of that on the heavier, rounded down.
- The finish that's found for a practice try works, and none is shorter. For a guest's number of wraps, with three or fewer to go, one is found just when there is one. Turning that into advice is only tested.
- No tune begins while the sound is off.

These are only tested:

- Left and right are the player's, so a mirror image is another discovery. Each knot has a name of its own.
- Every try that the player starts opens with a rest. The first after the page opens has none.
- Under ten frames a second, the swing, the rest and the ring slow down. A press of 0.55 s still tries the tuck, at the latest when it's let go.
- "Guide me" unties a knot in progress without asking.

### Clicks and keys

These are only tested:

- The stage ignores the pointer for 0.4 s after a click anywhere else. Of two clicks on it within 0.4 s, the second does nothing unless it's held for a tuck. A third is an ordinary press.
- After a click or a tap anywhere, Space and Enter work the tie, unless a dialog is open.
- A click on "Slow swing", "Sound" or "Stop guiding" brings the stage back into view, as starting a try does. No other click scrolls the page to move the focus.
- A control that's reached by the keyboard keeps its keys, even after a dialog that's opened and closed by the keyboard.
- Space and Enter are left to the browser once two thirds of the stage have been scrolled away. If they go down with Ctrl, Alt or Meta, they neither press nor close an announcement. A press that has begun ends when its key comes up, whatever is held by then.
- For an announcement's first second on screen, its button is dimmed and only Escape closes it. A press that begins in that second doesn't count, however long it's held.

### Promotions

Meeting an occasion's dress code wins it, and promotes you to a longer tie.

| Occasion | Tie | Knots to collect | Classic to tie | Symmetry to reach |
|-|-|-|-|-|
| Job interview | 60 cm | 3 | Four-in-Hand | 80% with 4 wraps |
| Board meeting | 80 cm | 6 | Pratt | 80% with 5 wraps |
| Society wedding | 100 cm | 10 | Half-Windsor | 83% with 6 wraps |
| Opera | 120 cm | 14 | St Andrew | 90% with 7 wraps |
| State banquet | 140 cm | 18 | Windsor | 92% with 8 wraps |
| Coronation | 160 cm | 22 | Balthus | 100% with 9 wraps |

These are proved:

- A dress code is met just when all three demands are, and "Your best" is the highest symmetry with that number of wraps.
- Occasions are won in order, and a discovery never takes one away. The tie dreams of the first that isn't won, or else of the last.
- The promotion that's due is the latest that has been won, unless it has been accepted.

These are only tested:

- Each dress code can be met with its own tie.
- A promotion is announced as the page opens, with no fanfare, and as a practice try starts, until it's accepted in any tab. Accepting it accepts all the earlier ones.
- A practice try that hasn't begun takes a longer tie as soon as another tab earns it. The announcement waits for the next try.

### Evenings out

You can attend an occasion that you've won, as often as you like. Its guests come one at a time, and each asks for a knot.

| Occasion | Guests | Clock | Wraps asked for | Wishes in a request |
|-|-|-|-|-|
| Job interview | 3 | 1:30 | 3 or 4 | 1 |
| Board meeting | 4 | 2:00 | 4 or 5 | 1 |
| Society wedding | 5 | 3:00 | 5 or 6 | 1 |
| Opera | 6 | 4:00 | 6 or 7 | 2 |
| State banquet | 7 | 5:00 | 7 or 8 | 2 |
| Coronation | 8 | 6:00 | 8 or 9 | 2 |

A wish is for the region to begin in, the exact number of center wraps, the side with more cloth, or at least three or four stars. The last guest is the host.

These are proved:

- An occasion can be attended just when it and all before it are won.
- Every try uses the occasion's own tie, and stirs last all evening. No time is given back, or taken between tries.
- Every guest but the host makes a random request, as in the table. So does a host whose classic has already pleased someone.
- A knot pleases just when it meets the whole request and hasn't pleased anyone that evening. Otherwise just its faults are found, and the request stays.
- The classic's letters are given just when its host is offered another knot, and then stay.
- No knot is tucked once the clock has run out, and no move counts after the evening has ended.
- Pleasing the last guest earns gold with half the time left and no stir, or else silver with a quarter left, or else bronze. The third stir, the clock or leaving ends the evening with no medal.

These are only tested:

- An occasion's guests always come in the same order, with the same lines. Each says all that's wrong with a knot, which is collected anyway.
- The host asks for the dress code's classic by its name and number of wraps, or else says that it's been worn.
- A random request is drawn from a knot that hasn't pleased and isn't that classic, and two wishes differ in kind. The game never runs out of requests, and a player who never hesitates can earn every gold.
- The clock keeps real time during a try, however slow the frames are, and even while the book or the rules are read. It stops in a hidden tab, and "Slow swing" halves its speed. A tuck counts only if its ring closes with time left.
- The clock shows whole seconds, rounded up, and is red from 0:15. A medal's announcement gives tenths, rounded down.
- The line under the stage counts the wraps until three are left, and then advises the finish. It advises Untie once no knot of that size can be made, and gives no help with wishes. The book still shows a collected classic's letters.
- Untie goes on to the next guest once this one is pleased. "Leave" doesn't ask first.
- A medal is announced when the player goes on, by a press, Untie or Leave. Any other end is announced at once. Neither is shown again after a reload.
- Guides, promotions and their ties, other evenings and the closing story all wait until the evening is over. A guide that was begun comes back then, unless its knot was tied there.
- The sixth gold's announcement is followed by a closing story. It's then kept with the evenings, and reading it again leaves a knot in progress alone.

### An evening in a small window

These are only tested, in Chromium with its usual size of text:

- From 360 by 600 px, or 660 by 340, the swing, Untie, the clock, the request, the reply, the stirs and each side's cloth all show without scrolling.
- Under 860 px wide or 600 px high, the stage shrinks, and the title, links and options go below the cards. Under 860 px wide or 800 px high, the guest's card also shows the wraps so far, the stirs and each side's cloth.
- In any window, a warning of a damaged save goes below the cards, and the notice of a failed save goes to the top left corner.

### Saves

These are proved:

- The page records a knot only once a tuck has made it, and no such knot is too long to be read back. Adding a knot or joining two collections loses none.
- Each occasion keeps its better medal. What an evening saves has its medal or a better one, and lowers none that the page shows. Which medal counts as better is only tested.

These are only tested:

- Each knot, medal and accepted promotion is saved at once. A reload drops only the knot in progress and any evening.
- The collection and the medals each have a spare, from which whatever their save loses is put back. After a crash, the spares and the accepted promotions come back a moment after the page opens.
- A save is damaged if it's garbled, lists a knot twice, or has one that breaks a rule or has over nine wraps. With no spare it then starts empty, even for one bad knot, and the player is told. Its next write sets the old text aside, under `collection.unread` or `medals.unread`.
- If the storage is full or refused, the player is told. What it refused stays until the page is closed, and is saved with the next tuck once there's room.
- A collection that was saved with no count of accepted promotions announces nothing that it had already won.
- To start afresh, clear all of the site's data, and reload if the game is open. Clearing only part of it keeps the progress.

## Limits

- The game has only been tried in Chromium, and nobody has listened to its sound. You need to see the swing to play.
- With forced colors, a guide's wraps look like finished ones, and the tape disappears.
- A promotion that was accepted just before a crash can flash up as the page opens.
- An open page can't tell a clearing from the loss of its local storage. It shows the old game until the reload, or until another tab saves a new one, and a tuck before then saves it again.
- A tab that's frozen, or whose save has failed, may bring the old game back after a clearing. Closing the other tabs first avoids that.

## The code

The page is HTML and SVG, written in Stet. It's in site/src, with each file's tests and styles beside it.

- **The rules** have no vars or views. They're knot, tie, swing, attempt, play, catalog, collection, career, request, evening, medal, cast, wording and advice.
- **The try that's under way** is in game. It's changed by presses, frames and commands, which use grip, clock, clicks and keys. What follows from it is in moves, guide, news and sound.
- **What's saved** is in progress, cabinet, acceptances and options. The first two share safekeeping and site_data, and saving says when they're written.
- **The views** are app, stage, workbench, invitation, guest_card, evenings, announcement, promotion, farewell, closing_story, knot_card, book and house_rules. The scenes are in pictures/, and app.css fits the stage and its cards to the window.

The page's tests play through player.tests, and imitate a killed browser by undoing its writes. The scripts in test/ use the built page in Chromium. They check a real clearing, the pitch of the notes, and that the book's fullest page adds little to the cost of a frame. After `stet build`, `SITE=site/tmp/site test/swing_speed.py --rates` gives the frame rates with the processor slowed six times.

The page uses Stet's look, icons, dialog and tabs. It leaves out shortcuts, which doesn't hear a key come up and so can't tell a long press. It also leaves out toasts, since the news belongs on the stage, and tooltips, since every control has a label that shows.
