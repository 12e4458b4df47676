# Reviews

## 2027-01-08, at 33f67ea

I read the rules, the session and the views, and tried these in Chromium:
- 163 random handovers in 14 airlines with mixed models, waves and nights away, some with no money, and 40 days flown in between. Each kept its flights and waves, changed the forecast and the cash as its choice said, and was undone and redone. One more found the bug below.
- 900 random steps on such airlines, with no panic.
- F inside the dialogs, the menus and the list of cities, which flies no day. W on a wave, and on a flight that misses Halfway.
- A browser whose storage is full, where the page says that it couldn't save.
- Eight planes and 35 waves at the season's top demand, where an edit takes under a second with 95 trips on offer. The ⋯ menu with eight planes at 360 pixels.

### Bugs

I found one, and it's small: Redo brings back what it loses, unless another edit comes first.

**1. After swapping two trips that are alike, Undo takes back the edit before the swap.**
- Input: in a new game, cancel all four round trips. In Corvane's panel, add a trip for Ada and then one for Bea, so that both are HAL 06:00, COR 07:40. Pick Ada's 06:00 and choose "Swap trips with Bea", at $0 a day. The pick moves to Bea's lane. Press Undo once.
- Right answer: both planes still have their trips, and the cash is still $41,600. The ticket and README.md say that one Undo takes a handover back, so it should leave the airline as it was just before the swap.
- What it did: Bea's trip was removed, and the cash went to $47,800.
- It also happens between two models whose trips are in the same waves. Ada is HAL 08:00 [08:00], ALD 09:40 [11:20], and Bea, a Curlew, is HAL 08:00 [08:00], ALD 09:50 [11:20]. Buy a Pipit, swap the two trips and press Undo: the new plane is gone.

### For the owner to decide

The first two follow from README.md's rule that a day of two flights is a trip which starts at Halfway. All planes are Pipits.

1. **Should a morning's trip to Halfway and back count as a night away?** Ada is ALD 07:00, HAL 08:40, ALD 15:00, KES 17:00, and Bea is at Aldermouth with no flights. Give Ada's 07:00 trip to Bea. Its menu then has no choice to give it back, though Ada is on the ground from 07:00 to 09:50. It has only "Swap trips with Ada", for her afternoon's trip to Kestrelle.
2. **Should a choice say so when it moves a flight by hours?** Ada is HAL 07:00, ALD 08:40, HAL 18:00, ALD 19:40, and Bea is BRI 07:00, HAL 08:40. Swapping Ada's first trip moves Bea's 08:40 to 21:20, and Ada now sleeps at Brinsea. The choice shows +$1,641 a day and $2,800 for empty flights, but nothing of the new time.
3. **Must the keys reach every disabled choice in a very short window?** At 640 by 320, with eight planes and all seven choices disabled, End stops at the menu's third item, and Gwen's and Hope's choices stay out of view.

A balance near 2^63, put in a save by hand, still breaks the Books panel. README.md says so, and the owner has accepted it.

## 2027-01-08, at 614b3e3

The review above was mostly of handovers, so this one is of the rest. I read the rules, the session and the views, and tried these on the built site in Chromium:
- Three games of 23 days, with 557 random edits: trips, cancels, skipped stops, planes, waves, retimings and fares. Each was undone and redone. The cash, costs, gate rent and worth always matched a separate model, and each price and each trip's change to the forecast came true. The Books, Routes and Journeys panels agreed, for the forecast and for yesterday.
- Pressing the same spot again and again, at widths from 360 to 1,440 pixels, which found bug 1. Double clicks and a held Enter, which did nothing twice.
- A search for days where a new trip pushes other flights, which found bug 2.
- Two tabs that fly and start again, the Back button, two fingers at once, F and Escape in a drag, debt, a save at day 501, and the season's end while a dialog is open.

### Bugs

I found three. Undo mends what the first does, and the other two are small. The bug in the review above is still open.

**1. On a phone, tapping "Five minutes later" again and again cancels the trip.**
- Input: open a new game at 390 by 844, and tap Ada's 10:20, which is the flight that the game points out. Tap "Five minutes later" (›) nine times in the same spot, about a second apart.
- Right answer: the flight leaves at 11:05. A button that's made to be tapped many times should stay under the finger, as it does in a wide window.
- What it did: after the eighth tap, "Cancel round trip" was where › had been. The ninth canceled Ada's 11:00 and 12:40 without a word, and the cash went from $30,000 to $36,000. Undo brings them back, until the day is flown or the page is reloaded.
- It happened at each width that I tried from 360 to 700 pixels, and not at 768 or more.
- ‹ has the same trouble. Tap it on Bea's 11:00, and after nine taps "Wait 5 min for ALD" is in its place, which moves the flight the other way.

**2. An offer's "Moves N other flights" can be wrong.**
- Input: Ada, a Pipit, is HAL 08:20, ALD 10:00, HAL 11:40, COR 13:20, HAL 15:00, FEN 16:25, HAL 17:50, ESK 19:15. Pick Aldermouth, and add the trip that she's offered, 11:10–14:00.
- Right answer: "Moves 8 other flights". Her day becomes HAL 07:50, ALD 09:30, HAL 11:10, ALD 12:50, HAL 14:30, COR 16:10, HAL 17:50, FEN 19:15, HAL 20:40, ESK 22:05, so none of the eight keeps its time.
- What it did: it said "Moves 7 other flights".
- With HAL 12:40, ESK 14:05, DUN 16:05, ESK 18:05, a trip from Eskerby to Brinsea says 3, and moves all 4.

**3. The verdict's "Start a new airline" can do nothing.**
- Input: fly day 21, press "New airline" while the planes are in the air, and leave its question unanswered until the day ends. The verdict opens over the question. Press its "Start a new airline".
- Right answer: it asks whether to start again, as it does at any other time.
- What it did: nothing. The first question can only be answered once the verdict is closed.

### For the owner to decide

1. **Should a route be a feeder if canceling it would save more in gates than it adds?** Three Pipits fly ESK 08:35, HAL 10:00; COR 08:20, HAL 10:00; and BRI 08:20, HAL 10:00. On day 1, HAL–ESK is a "Feeder" that "adds $109", but canceling it takes the forecast from −$906 to +$1,185. README.md and the report's note say that gates are left out. The help and the goal's hint just say that the day would make no more without it.
2. **Should there always be a way back to the airline that last flew?** The help says "Until you fly, anything can be undone for free". But sell Bea in a new game and reload, and Undo is disabled. Undo also stops after 200 steps, and a held arrow key makes one for each five minutes. After selling Bea and 250 of those, it couldn't bring her back. She can be bought again, but her day has to be rebuilt by hand.
3. **Should buying back a plane that's just been sold depend on which names are free?** With money to spare, buy a Curlew, Cleo, and fly a day. Selling her and buying a Curlew then costs nothing in all. If Ada was sold before that day, the same two steps cost $32,500, and the Curlew is named Ada. The button does show the higher price.
