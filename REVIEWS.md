# Reviews

## 2027-01-08, at 5a34933

I played the built page in Chromium, in real time, by key, mouse and touch.

- All six evenings on a phone of 390 by 800 px, with a refused knot for each guest. Answers were worked out apart from the game's code. Five ended in a medal, and one at the third stir.
- The clock in a hidden tab, a frozen one, after leaving the page and going back, with "Slow swing", and against a closing ring.
- Two windows at once, a browser killed just after a gold, storage that's refused, and clearing the site's data.
- Double clicks on buttons that scroll the page or close a dialog, and 90 seconds of random input.

I found no wrong verdict or medal, no lost knot and no panic. I found two small bugs.

### Bugs

**1. A double click on "Stop guiding" wraps the tie, or stirs the owner.**

- Input: in a new game on a phone of 390 by 800 px, tap "Guide me" and wrap the left. Scroll down 300 px. Double tap "Stop guiding", with 0.12 s between the taps.
- Right answer: the guide goes, and the knot is still L with no stir, as after a single tap. The ticket in 83abe5e says that this must hold: "The second half of a double click never wraps the tie or stirs the owner."
- What happened: the page jumped so that the stage was under the finger, and the second tap pressed it. With the end on the right, the knot became LR. With it on the left, the page said "Not the left twice! He stirs." and "Stirs: 1 of 3". A mouse does the same in a window of 800 by 700 px. It didn't happen at 1280 by 800.

**2. Clearing the site's data doesn't start afresh while the game is open.**

- Input: tie LRLC, CLRC and LRC, and accept the promotion. With the page still open, clear all of the site's data (I used DevTools' `Storage.clearDataForOrigin`, with every type), and then load the page again.
- Right answer: "Applicant" and "Collection: 0". README.md gives clearing all of the site's data as the way to start afresh, and the page has no other.
- What happened: the rank and every knot were still there, in all three runs. The interview's gold medal came back in one run and was gone in the other two, so the player can be left with half of the old game. Clearing with the game closed did start afresh.

### For the owner to decide

- **The host may not ask for the classic.** This is README.md's open question, and it can come up by chance. The Receptionist asked for four wraps with one in the center, and LRLC pleased. The Founder then asked for three wraps with more cloth on the right, and LRC earned gold. Nothing at that first guest warns that the classic will be used up.
- **The book shows the host's letters.** A host's classic is always in the collection, since it won the occasion. So a player who wants to try from memory can see it just below the stage.
- **The phone's layout has no room to spare.** The stirs and each side's cloth stayed in view throughout play. With the longest request and refusal that I could make up put into the card, they ended at 799.5 px of 800, so another font may push them out.
