# Reviews

## 2027-01-08, at 5a34933

I played the built page in Chromium, in real time, by key, mouse and touch.

- All six evenings on a phone of 390 by 800 px, with a refused knot for each guest. Answers were worked out apart from the game's code. Five ended in a medal, and one at the third stir.
- The clock in a hidden tab, a frozen one, after leaving the page and going back, with "Slow swing", and against a closing ring.
- Two windows at once, a browser killed just after a gold, storage that's refused, and clearing the site's data.
- Double clicks on buttons that scroll the page or close a dialog, and 90 seconds of random input.

I found no wrong verdict or medal, no lost knot and no panic. I found two small bugs.

### Bugs

**1. A double click on "Stop guiding" wraps the tie, or stirs the owner.**

- Input: in a new game on a phone of 390 by 800 px, tap "Guide me" and wrap the left. Scroll down 300 px. Double tap "Stop guiding", with 0.12 s between the taps.
- Right answer: the guide goes, and the knot is still L with no stir, as after a single tap. The ticket in 83abe5e says that this must hold: "The second half of a double click never wraps the tie or stirs the owner."
- What happened: the page jumped so that the stage was under the finger, and the second tap pressed it. With the end on the right, the knot became LR. With it on the left, the page said "Not the left twice! He stirs." and "Stirs: 1 of 3". A mouse does the same in a window of 800 by 700 px. It didn't happen at 1280 by 800.

**2. Clearing the site's data doesn't start afresh while the game is open.**

- Input: tie LRLC, CLRC and LRC, and accept the promotion. With the page still open, clear all of the site's data (I used DevTools' `Storage.clearDataForOrigin`, with every type), and then load the page again.
- Right answer: "Applicant" and "Collection: 0". README.md gives clearing all of the site's data as the way to start afresh, and the page has no other.
- What happened: the rank and every knot were still there, in all three runs. The interview's gold medal came back in one run and was gone in the other two, so the player can be left with half of the old game. Clearing with the game closed did start afresh.

### For the owner to decide

- **The host may not ask for the classic.** This is README.md's open question, and it can come up by chance. The Receptionist asked for four wraps with one in the center, and LRLC pleased. The Founder then asked for three wraps with more cloth on the right, and LRC earned gold. Nothing at that first guest warns that the classic will be used up.
- **The book shows the host's letters.** A host's classic is always in the collection, since it won the occasion. So a player who wants to try from memory can see it just below the stage.
- **The phone's layout has no room to spare.** The stirs and each side's cloth stayed in view throughout play. With the longest request and refusal that I could make up put into the card, they ended at 799.5 px of 800, so another font may push them out.

## 2027-01-08, at 1832e3b

The review above was mostly of evenings, so I looked at the rest. I played the built page in Chromium, in real time.

- The whole career by keyboard, from a new game to Sovereign, with the fewest knots and the least symmetry that each dress code allows.
- All 254 tiles. Their symmetry and stars match figures that I worked out apart from the game's code, and no two share a name or a drawing.
- Ten kinds of damaged save, damage with a spare, a save replaced while in use, and winning a promotion and a gold with the storage full.
- What Space does after each kind of click, Back and Forward, a close-up that's open as the clock runs out, and a promotion in two windows.
- Twelve other window sizes, forced colors, reduced motion, a processor slowed six times, a finger that drifts, and memory over a few minutes.

I found no wrong rating or promotion, no lost knot and no panic. I found two small bugs, both with double clicks.

### Bugs

**1. After a double click on "Attend", the first Space can leave the evening. After one on a tile, it can swap the guide.**

- Input: with the coronation won, in a window of 1366 by 650 px, scroll until its "Attend" is 100 px from the top. Double click the right half of that button, at (1190, 100). Wait a second, and press Space.
- Right answer: a wrap, as after a single click. The line under the stage says "Click, tap or press Space to wrap the tie", and the player never chose "Leave".
- What happened: "You left early". The page had jumped so that "Leave" was under the second click, which didn't press it but gave it the focus. It happened with 0.08 to 0.3 s between the clicks, and also at 1280 by 600, 800 by 900 and 500 by 800 px, wherever the two buttons line up.
- Another input: with LRLC, CLRC and LRC collected, at 1280 by 800 px, open "5 wraps" and scroll down 477 px. Double click RCRLC's tile at (1160, 637), and press Space when the end is on the right. That should wrap R for the Itemized Reshuffle. It wrapped nothing, and the guide became the Pratt's, since the dress code's "Guide me" had the focus.

**2. A double tap on the storage notice's "Dismiss" can stir the owner.**

- Input: on a phone held sideways, at 800 by 360 px, with the site's storage full, tie LRC, go on, and wrap the left. With the end on the left, double tap "Dismiss" on "Your changes couldn't be saved on this device", with 0.12 s between the taps.
- Right answer: the notice goes, and there's no stir, as after a single tap. The ticket in 83abe5e says that the second half of a double click never wraps the tie or stirs the owner.
- What happened: "Not the left twice! He stirs." and "Stirs: 1 of 3". It also happened at 844 by 340 px, but not at 390 by 800 or 1280 by 800, where the notice isn't over the stage.

### For the owner to decide

- **Space stops wrapping after some clicks in the book.** Open a knot's close-up with the mouse, close it and scroll back to the stage, and Space opens the close-up again. Click an empty part of the book's page, or a tile that's disabled for an evening, and Space scrolls the stage out of view. An evening's clock runs meanwhile. The ticket in 2d3934d asked that Space still wrap only after a click on a tab.
- **On a shorter screen, an evening opens with its request out of view.** At the coronation, the request is cut off at 390 by 664 and 375 by 667 px. At 844 by 390 px, and in a window of 850 by 700, the request and the clock are both below the edge, so the clock runs unseen. Scrolling helps, but at 844 by 390, Untie scrolled the request away again. The tickets name only 390 by 800.
- **With forced colors,** as in a high contrast theme, a guide's wraps that are still to come look the same in "This knot" as those that are done, and the tape disappears. The stage is unharmed.
