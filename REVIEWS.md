# Reviews

## 2027-01-08, at 33f67ea

I read the rules, the session and the views, and tried these in Chromium:
- 163 random handovers in 14 airlines with mixed models, waves and nights away, some with no money, and 40 days flown in between. Each kept its flights and waves, changed the forecast and the cash as its choice said, and was undone and redone. One more found the bug below.
- 900 random steps on such airlines, with no panic.
- F inside the dialogs, the menus and the list of cities, which flies no day. W on a wave, and on a flight that misses Halfway.
- A browser whose storage is full, where the page says that it couldn't save.
- Eight planes and 35 waves at the season's top demand, where an edit takes under a second with 95 trips on offer. The ⋯ menu with eight planes at 360 pixels.

### Bugs

I found one, and it's small: Redo brings back what it loses, unless another edit comes first.

**1. After swapping two trips that are alike, Undo takes back the edit before the swap.**
- Input: in a new game, cancel all four round trips. In Corvane's panel, add a trip for Ada and then one for Bea, so that both are HAL 06:00, COR 07:40. Pick Ada's 06:00 and choose "Swap trips with Bea", at $0 a day. The pick moves to Bea's lane. Press Undo once.
- Right answer: both planes still have their trips, and the cash is still $41,600. The ticket and README.md say that one Undo takes a handover back, so it should leave the airline as it was just before the swap.
- What it did: Bea's trip was removed, and the cash went to $47,800.
- It also happens between two models whose trips are in the same waves. Ada is HAL 08:00 [08:00], ALD 09:40 [11:20], and Bea, a Curlew, is HAL 08:00 [08:00], ALD 09:50 [11:20]. Buy a Pipit, swap the two trips and press Undo: the new plane is gone.

### For the owner to decide

The first two follow from README.md's rule that a day of two flights is a trip which starts at Halfway. All planes are Pipits.

1. **Should a morning's trip to Halfway and back count as a night away?** Ada is ALD 07:00, HAL 08:40, ALD 15:00, KES 17:00, and Bea is at Aldermouth with no flights. Give Ada's 07:00 trip to Bea. Its menu then has no choice to give it back, though Ada is on the ground from 07:00 to 09:50. It has only "Swap trips with Ada", for her afternoon's trip to Kestrelle.
2. **Should a choice say so when it moves a flight by hours?** Ada is HAL 07:00, ALD 08:40, HAL 18:00, ALD 19:40, and Bea is BRI 07:00, HAL 08:40. Swapping Ada's first trip moves Bea's 08:40 to 21:20, and Ada now sleeps at Brinsea. The choice shows +$1,641 a day and $2,800 for empty flights, but nothing of the new time.
3. **Must the keys reach every disabled choice in a very short window?** At 640 by 320, with eight planes and all seven choices disabled, End stops at the menu's third item, and Gwen's and Hope's choices stay out of view.

A balance near 2^63, put in a save by hand, still breaks the Books panel. README.md says so, and the owner has accepted it.
