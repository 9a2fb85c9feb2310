# Reviews

## 2027-01-09, at 9be65ce

I found two small bugs. Neither loses a bottle, and I found no fault in the account of the wax.

In the built page, in Chromium with a software GPU, I tried 2,300 random presses and pointer moves with 27 reloads, reading the figures after each. I also tried double clicks, keys behind a dialog, phone sizes, a full shelf, a small quota, cleared data, a lost ledger, a frozen tab, leaving in the middle of a write, and Back and Forward. I looked at a deep nick from four sides.

Off the page, I ran 200 bottles through six evenings of random nicks, turns, blowing out and unpacking, and 16 whole boxes that were nicked in different rhythms. None panicked, stalled or came back changed. In those boxes every finished evening had a band of at least 2.7 mm. The largest took 8.1 MB, which is over README.md's 7.5 but within the limit of 10.

### Bugs

1. **Back says that the bottles are in another tab, when there's only one.**
   - Input: in one tab, open the page, then open `?evenings=1`, and press the browser's Back.
   - Right: the page has the bottles and its controls, as after a reload. README.md says that the tab that opened last has them, and there's no other tab.
   - Seen, three times of three: "Your bottles are open in another tab", with no control but Use them here. Pressing that brings the bottles back.
2. **A bottle that was never kept uses up a name.**
   - Input: make a first visit with the site's storage limited to 100,000 bytes (DevTools, `Storage.overrideQuotaForOrigin`). The page says "This bottle isn't being kept", and the shelf says "No bottle has been kept yet." Press New bottle, and then Leave it. The new bottle is small enough to keep.
   - Right: it's Bottle 1. README.md says that a bottle gets its name when it's first kept.
   - Seen: the only bottle that was ever kept is Bottle 2.

### For the owner to decide

Each of these may be deliberate, but could hurt a user.

- **After steering, one nick usually doesn't start the next drip at the front.** Hold the pointer to the right for ten seconds or more, let go, press D three times to face the bare side, and press K a second later. Off the page, the next drip started on the far side in 539 of 600 tries, and elsewhere than the nick in 28 after two presses. With no draft it missed once in 1,800. README.md allows this, and SPEC.md's lowest point calls for it, but the ticket asks to "turn the bottle to a bare patch, and start a drip right there".
- **One failed read makes a sound bottle look ruined.** I made reads fail for the first three seconds of a visit. The shelf marked the bottle "Can't be opened", and offered only Throw away. After another reload it was whole. Nothing suggests trying again before throwing it away.
- **A bottle that isn't being kept can't be saved once a second tab has opened.** With a thirteenth on the table, open a second tab, throw a bottle away there, and close it. There's room now, but the first tab offers only Use them here, which asks and then drops the bottle.
- **Clearing the browser's data goes unnoticed while the page is open.** The shelf still lists the bottles, and a cold one on the table is neither kept again nor said to be unkept. New bottle then leaves it without asking, and it "can't be opened".
- **Back from another site returns to a burning candle,** as a hidden tab does. README.md says that a bottle comes back with its candle out.
- **Set wax overlaps other wax,** though SPEC.md says that later drips go over or around it. After a box that was left alone, 4.7 g of icicle had its very middle inside the wall. README.md puts all overlaps at 7 to 11%.
- **Two waits show only a blank page.** `?evenings=20` took 7 seconds. A new tab stayed blank for as long as I kept an older one paused in a write, which was 20 seconds.

I also saw these, which seem harmless: a blown-out pool stays Running, and a thrown-away name comes again if the ledger is lost. In the ticket's case 1, K four seconds after the page opens stops short of the floor for 6 seeds of 300, though the drip still starts at the front.
