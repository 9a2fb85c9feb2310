# Reviews

## 2027-01-09, at 9be65ce

I found two small bugs. Neither loses a bottle, and I found no fault in the account of the wax.

In the built page, in Chromium with a software GPU, I tried 2,300 random presses and pointer moves with 27 reloads, reading the figures after each. I also tried double clicks, keys behind a dialog, phone sizes, a full shelf, a small quota, cleared data, a lost ledger, a frozen tab, leaving in the middle of a write, and Back and Forward. I looked at a deep nick from four sides.

Off the page, I ran 200 bottles through six evenings of random nicks, turns, blowing out and unpacking, and 16 whole boxes that were nicked in different rhythms. None panicked, stalled or came back changed. In those boxes every finished evening had a band of at least 2.7 mm. The largest took 8.1 MB, which is over README.md's 7.5 but within the limit of 10.

### Bugs

1. **Back says that the bottles are in another tab, when there's only one.**
   - Input: in one tab, open the page, then open `?evenings=1`, and press the browser's Back.
   - Right: the page has the bottles and its controls, as after a reload. README.md says that the tab that opened last has them, and there's no other tab.
   - Seen, three times of three: "Your bottles are open in another tab", with no control but Use them here. Pressing that brings the bottles back.
2. **A bottle that was never kept uses up a name.**
   - Input: make a first visit with the site's storage limited to 100,000 bytes (DevTools, `Storage.overrideQuotaForOrigin`). The page says "This bottle isn't being kept", and the shelf says "No bottle has been kept yet." Press New bottle, and then Leave it. The new bottle is small enough to keep.
   - Right: it's Bottle 1. README.md says that a bottle gets its name when it's first kept.
   - Seen: the only bottle that was ever kept is Bottle 2.

### For the owner to decide

Each of these may be deliberate, but could hurt a user.

- **After steering, one nick usually doesn't start the next drip at the front.** Hold the pointer to the right for ten seconds or more, let go, press D three times to face the bare side, and press K a second later. Off the page, the next drip started on the far side in 539 of 600 tries, and elsewhere than the nick in 28 after two presses. With no draft it missed once in 1,800. README.md allows this, and SPEC.md's lowest point calls for it, but the ticket asks to "turn the bottle to a bare patch, and start a drip right there".
- **One failed read makes a sound bottle look ruined.** I made reads fail for the first three seconds of a visit. The shelf marked the bottle "Can't be opened", and offered only Throw away. After another reload it was whole. Nothing suggests trying again before throwing it away.
- **A bottle that isn't being kept can't be saved once a second tab has opened.** With a thirteenth on the table, open a second tab, throw a bottle away there, and close it. There's room now, but the first tab offers only Use them here, which asks and then drops the bottle.
- **Clearing the browser's data goes unnoticed while the page is open.** The shelf still lists the bottles, and a cold one on the table is neither kept again nor said to be unkept. New bottle then leaves it without asking, and it "can't be opened".
- **Back from another site returns to a burning candle,** as a hidden tab does. README.md says that a bottle comes back with its candle out.
- **Set wax overlaps other wax,** though SPEC.md says that later drips go over or around it. After a box that was left alone, 4.7 g of icicle had its very middle inside the wall. README.md puts all overlaps at 7 to 11%.
- **Two waits show only a blank page.** `?evenings=20` took 7 seconds. A new tab stayed blank for as long as I kept an older one paused in a write, which was 20 seconds.

I also saw these, which seem harmless: a blown-out pool stays Running, and a thrown-away name comes again if the ledger is lost. In the ticket's case 1, K four seconds after the page opens stops short of the floor for 6 seeds of 300, though the drip still starts at the front.

## 2027-01-09, a second review, at 0e1ea31

I found four more small bugs. None loses a kept bottle, and I found no fault in the account of the wax. I didn't try the two above again.

In the built page, in Chromium with a software GPU, I tried an emulated touch screen in 18 sizes, windows from one pixel to 9,000 wide, high contrast, held Enter, other keyboard layouts, odd addresses, a tab opened in the background, blocked storage, a crashed GPU process, and five restarts after killing the browser. I put twelve whole boxes on the shelf, and looked at one cut and uncut. Keeping an 8 MB box fifty times used no more memory or disk as it went on.

Off the page, 52,000 opening bottles each began on the right evening, with a flame. Bottles whose clocks were up to a year old burned as usual. I burned 84 whole boxes in 14 ways, with drafts, spinning, hurrying and nicks. Each ended, opened again, took about 8 MB or less, and had a band of at least 2.6 mm for every evening. Some made 288 icicles, which is over README.md's 272 but within the room for 320.

### Bugs

1. **`?evenings=` breaks the page if the address has a name and password, and each try takes a place on the shelf.**
   - Input: open `http://me:pw@127.0.0.1:PORT/?evenings=1`, like a link to a site that's behind a password. Reload twice.
   - Right: Evening 2 burns, `evenings` leaves the address, and the reloads return to that one bottle, as README.md says. The same address works without `?evenings=1`.
   - Seen, all three times: only "Something went wrong", with no bottle or controls, and `evenings` still in the address. Afterward the shelf had Bottles 1, 2 and 3, none of which had been shown.
2. **The controls don't fit a small phone that has a touch screen.**
   - Input: open the page at 320 by 568, with touch emulated (DevTools, `Emulation.setTouchEmulationEnabled`). The buttons are larger then than with a mouse.
   - Right: all the controls are in the window. The ticket says "The controls still fit a phone", and the tests count this size as one. They do fit with a mouse, or with Nick the rim hidden.
   - Seen: the tray runs 20 pixels past the right edge. The Shelf button loses 8 of its 44 pixels, though it can still be tapped. The tray overflows at any width up to 340.
3. **On that phone's side, the controls cover the slice's hint.**
   - Input: burn a whole box, and press Slice at 568 by 320, with touch emulated.
   - Right: the words can be read, as they can with a mouse. The slice's ticket says that they "must be readable in every view".
   - Seen: the hint's last line is behind the tray and Next candle, and can hardly be read. At 21 evenings it's clear.
4. **A speck of flame stays when there's no flame.**
   - Input: at 1100 by 700, press Z and B, and wait ten seconds. Or let a box finish, and look above the bottle's mouth.
   - Right: nothing is alight once the smoke and the ember have gone.
   - Seen: a bright speck of two or three pixels lies beside the cold wick. After a box it hangs in the air over the empty bottle, also after a reload and in the slice.

### For the owner to decide

- **While one finger holds the flame, another can't press a button.** On an emulated touch screen, Blow out, Nick the rim and Turn right each got the touch, but no click. That's the browser's way, but it means that a phone can't steer and nick at once, as a mouse and K can.
- **A nick can't be seen while slicing.** On a first visit at 1100 by 700, press S and then K. The rim is far above the top of the window. The ticket says both "I can see the dip" and that it works while slicing.
- **With high contrast on, the colors can't be told apart.** Under `forced-colors`, the eight candles that aren't picked are all white, and so is the slice's legend. Their tooltips are all that's left to go by.
- **The letter keys go by the letter, and not the key.** With a Russian layout, the B key did nothing. Nor did Shift and B, though Caps Lock works.
- **A bottle that `?evenings=` starts in a background tab can be dropped without a question.** Open `?evenings=6` in the background, press Use them here in the first tab, and then go to the second. It shows Evening 7, which was never kept and doesn't say so. Use them here replaces it at once.
- **The browser isn't asked to keep the shelf for good.** `navigator.storage.persisted()` is false, so it may empty the shelf by itself, as when the disk is low. I didn't see that happen. README.md warns only of clearing the data.
