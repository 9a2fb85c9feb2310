# Candle in a Bottle

This is the candle on a restaurant table that everybody wants to fiddle with, as a page in your browser. You burn one colored candle after another in a wine bottle, one for each evening, and steer the drips by making a draft. They follow the grooves of earlier drips, freeze into ridges, hang from the bottle's shoulder and drop onto the cloth. When you have a mound, you can slice it and see every evening's layer.

## Make a first mound

The program is written in Stet, and needs a browser that has WebGPU. Start it from this folder:

    stet run

1. **Open http://127.0.0.1:8080.** It's Evening 4, and a teal candle burns above the wax of three earlier ones.
2. **Pick a color.** Click Plum, the last of the little candles at the bottom. The hint now ends "Plum is next."
3. **Steer.** Hold the mouse button down to the right of the flame. The flame leans that way until the rim gives, and wax runs down that side.
4. **Hurry three evenings.** Keep holding, and press N. The candle burns down in a few seconds, and the plum one takes its place on Evening 5. Press N again for Evening 6, and again for Evening 7.
5. **Slice.** Let go, and press S. Each band is one evening, and the teal, plum and ivory that you steered lie one over another, outside the older wax. The seventh evening is crimson, and shows as its wax sets. Press S again to close the slice.

Your browser keeps the bottle, so it will be there when you come back.

## What's proved, and what's only tested

Stet's compiler proves the account of the wax. No wax appears or goes missing, the pool spills at its rim's lowest point, and wax that has set below the candle keeps its place and its evening. It also proves that a bottle comes out of its packing with its wax as it went in, and that the page erases a kept bottle only after you've said yes. Each such rule is marked **Proved** below, and says just how far its proof goes.

Everything else is only tested. That includes how the drips move, what the picture shows, what each button and key does, how the page fits a window, and whether and when your bottle is stored. The proofs are about calls that return, so they don't show that a candle burns down. Indexes and sums that aren't proved safe are checked as the program runs, so it may panic. The page has only been run on a software GPU.

    stet prove                        # checks the proofs
    stet test                         # takes about forty minutes, since it draws in software
    stet test --scripts               # also tries failed reads, Back and passwords in the built page
    stet build && slow/whole_box.py   # measures a whole box, in about five minutes

## The controls

| To | Do this | Key |
|-|-|-|
| Steer the drips | Hold the pointer where you want the wax. Hold it above the flame for the back, or wave it for a gust | Arrows |
| Start a drip | Press Nick the rim | K |
| Pick the next candle's color | Choose one of the little candles | |
| Hurry the evening | Press Next candle | N |
| See the layers | Press Slice | S |
| Look around | Turn the bottle, or look closer | A, D, Z |
| Stop for a while | Press Blow out, and later Light | B |
| Start another bottle, or go back to one | Press New bottle, or Shelf | |

A pointer that's at rest makes no draft, however the view moves. Of several fingers, the last to come down holds the flame. An arrow, A, D or N repeats while it's held, and S, Z, B and K don't.

## The rules

Most of the proofs are claims on the types Wax and World, so they cover any method that's added later. No proof says that a control gives the order that it's named for, that the page doesn't change the bottle in some other way, or that a figure, color, band, drip or notch is shown in the right place.

### The wax

Wax is counted in whole micrograms, and a candle weighs 24 grams. The rim is a ring of 24 posts. Wax sets at sites, which are tiny patches of the candle, the bottle or an icicle.

- **Proved: all wax is unburned, burned, running or set, and the total never drifts.** It's always 24 grams for each candle so far, with the pool counted as running. As a bottle burns, the burned weight never falls, and the unburned weight rises only with a new candle. (wax.stet, world.stet)
- **Proved: the page's four figures are those weights, and add up.** Unburned and Burned are rounded down to a tenth of a gram, and Set is rounded up. Running takes up the difference, so it's never negative and is less than 0.2 grams off. (status.stet)
- **Proved: the pool spills at the lowest point of its rim,** and the drip starts there. While the candle burns, the pool spills as soon as it stands too high over that point, which is never more than 2.25 millimeters. It drains down to that point, unless it runs dry first. Wax leaves the candle only by a spill or by burning. (candle.stet, wax.stet, melting.stet, world.stet)
- **Proved: wax that has set below the candle stays put.** It keeps its site, its depth and its evening, and no icicle moves. Later wax at the same site lies over it, so a finished evening's layer keeps its place and its thickness. It isn't proved that later wax goes around it, and wax at two sites can overlap (see Limits). Wax on the candle's own side may melt again, and all of it has when the candle goes. (crust.stet, icicles.stet, melting.stet, world.stet)
- **Proved: only time and a nick move wax.** Slicing, turning, looking closer, puffing, picking a color, hurrying and blowing out change no wax, weight or evening's color at the time, though they may steer the drips that follow. (world.stet, session.stet)
- **Proved: the picture gets an update for every site whose amount of set wax has changed.** What's in an update, and sending it to the GPU, are only tested. (picture/coat.stet)
- The flame leans toward the wax that's under the pointer, and the rim gives way on that side.
- No drip is ever higher than it was a step before, and two that run together do so at the lower one.
- A drip follows a groove, goes around a cold ridge, and gets farther with more heat, more wax or a warm track.
- A drip's wax sets where the drip is, whether in a trail, a bead, an icicle or a puddle. That's tried on single drips on a bare bottle.
- Wax on the candle's side melts when the rim comes down to it, and none sets there after the candle has gone.
- Wax hangs from the shoulder, to the end of a box, and puddles on the table. No drop falls through set wax. There's room for 320 icicles, and no box has been seen to make more than 288.
- Candles that are never nicked burn to the microgram as the figures in world.tests record, over three evenings that are steered in four ways.

### Evenings

- A bottle takes a box of 60 candles, and each lasts a little over a minute unless it's hurried. That evenings end is tried through a whole box, and under random fiddling.
- A first visit opens on the fourth evening. `?evenings=12` starts another bottle after twelve, and any number up to 20 works.
- **Proved: each evening has one color, which never changes.** It's the one that was next when its candle came. (world.stet)
- **Proved: after Blow out, no more wax burns** until the visitor lights the candle, asks for the next or leaves it for another bottle. Until the box's last candle has gone, Blow out always leaves the candle out, and Light always undoes that. That the flame then comes back, and that Blow out stops a hurry, are only tested. (world.stet, session.stet)
- After Blow out between two flames, the last drips set, and the next candle comes in the picked color and stands unlit. Light or Next candle ends that wait, or cancels it if it's pressed sooner. The hint says how to light a candle that's out.
- When a candle's smoke and ember have gone, nothing of its flame shows.
- The box's last candle takes only Light, since there's no next one. Once it has gone, Blow out is disabled, and the hint says that the box is finished, except in the slice.

### Nicking the rim

- **Proved: a nick lowers just one post,** by five millimeters, or to the pool's floor if that's nearer. It burns nothing, and ends neither the flame nor a hurry. When no candle is burning, it changes nothing at all. (melting.stet, world.stet)
- The post is the one that faces the visitor at that moment, even in the middle of a turn. It goes down at once, and another press deepens the nick. Its wax joins the pool, as does any that had set on the candle's side there.
- The pool pours out as soon as it stands high enough, which may be at the press itself. The drip runs down the front unless another post is lower, so a tall side can take a second press.
- A nick can be seen at the front and at the side, and outlasts a reload. The flame evens it out in time.
- Nicking works whenever the candle is burning, and ends no slice or closer look. Otherwise the button is disabled, and K does nothing, then or later.

### The slice

The slice is only a view, so the candle burns on. It makes two true cuts, and draws them at the same scale. A dashed line across each face shows where the other was cut.

- The upright cut goes through the middle of the bottle, where it crosses the most evenings. Turn the bottle to cut elsewhere.
- The level cut goes through the neck, 35 millimeters below the mouth, which every evening's wax runs past. It's the round face, seen from above with the visitor's side at the bottom.
- **Proved: layers lie in order, and a band in the slice has just its evening's wax.** At every site, older wax is nearer the glass. All along each cut, an evening's band begins and ends where its wax does, and has no width where it left none. Choosing where to cut, and turning weights into millimeters, are only tested. (crust.stet, slice.stet, picture/section.stet)
- One press of Slice shows a band for every finished evening, however the wax was steered, and each is at least two millimeters thick somewhere. That's tried on whole boxes that are steered in seven ways, and on random steering.
- A dark line parts two touching evenings of one color, and the evening that's burning shows as its wax sets in a cut. Later evenings never paint over wax that's in the upright cut.
- The words, the legend and the controls never cover cut wax. All of both faces is in the window, even as the bottle turns, unless the visitor looks closer. So pressing Slice also sits the visitor back. That's tried in six sizes of window.

### The view and the window

- While the visitor is sitting back and not slicing, the flame, the candle, the glass and all set wax are in the window, and clear of the words and controls. That's worked out for five mounds, up to a whole box, at all twelve turns in 156 sizes of window, from a phone's up. In three sizes it's followed at every frame of a hurried box, and read from pixels on four sides. Looking closer, the flame and the candle are in sight.
- The view shifts or draws back as far as that takes, and glides as it does, except that it keeps up at once with a window that's resized. It leaves room for the mound at every turn, so turning the bottle never moves it.
- From 320 by 568 pixels up, either way round, every control is wholly in the window, and clear of the others and the words. On a touch screen the buttons, apart from the colors, are at least 44 pixels each way, or 40 on a small phone. The fit is tried in 162 sizes with touch and with a mouse, cut and uncut, with up to three notices, and in one machine's fonts.
- In every view the words have a dark backing. Their contrast with it is worked out from the style sheet, and not from pixels.
- The bottle and the view outlast a sleep or a lost GPU.
- Tests look at pixels for the room, the bottle, the candle, its pool, the wick and its ember, the flame, smoke, dust, running and set wax, an icicle, a falling drop, a puddle, the hot wire and the slice.

### Keeping a bottle

The bottles are kept in this browser and nowhere else, so **clearing the browser's data empties the shelf.**

- The bottle on the table is kept as it comes to the table, as it leaves, and every five seconds in between if it has changed. After a reload it's as it stood at the last of those moments, so the figures can go back, but by less than ten seconds.
- **Proved: a bottle that's packed into bytes unpacks with its wax exactly as it was.** Every microgram is in the same state, place and evening's layer, and the colors, next color, icicles, time and turn are the same. The proof assumes two things that are only tested: that the finished evenings, which are packed once and reused, belong to this bottle, and that any icicle that a drip is on exists. (parcel.stet, stratum.stet, world.stet)
- **Proved: any bottle that opens keeps the rules of the wax, and its candle is out or its box is finished.** That holds even for damaged bytes. That a changed or missing byte is noticed and refused is only tested. (parcel.stet, world.stet, wax.stet)
- No time passes for a bottle that's away. It returns uncut and unhurried, with the visitor sitting back, and its drips run on and set. If it was between two candles, the next one waits unlit, and a finished box stays finished.
- A change to the page leaves kept bottles opening as they were. That's tried on the one in site/src/golden.
- If the browser won't store a bottle, or the page has to start one with the shelf full, the words say "This bottle isn't being kept". The page tries again every five seconds, and any last good copy stays. Leaving such a bottle asks first, even by Use them here.
- The tab that opened last has the bottles. Any other blows out its candle, keeps nothing more, and offers only Use them here, which takes them back as they were last kept.
- Back and Forward are like a reload, even from another site. The exception is a page that the browser has saved with a bottle that isn't being kept. It holds on to that bottle, and if another visit has had the bottles since, it offers Use them here.

The picture doesn't wait for the disk, except as a bottle leaves the table, since the page has to know whether to ask. From a whole box's last frame to a new bottle's first, that took 80 to 140 ms. These figures were all measured in Chromium on four cores, with a software GPU, over a box that was hurried from end to end:

| A whole box | Measured | Limit |
|-|-|-|
| Its size | 4.2 MB | 10 MB |
| Coming back after a reload, up to the first frame | 0.6 to 1.2 seconds | 3 seconds |
| Coming back from the shelf | 0.3 to 0.6 seconds | 3 seconds |
| Packing it, in one frame | 23 ms, and 59 at most | 100 ms |
| Making its file, between later frames | 13 ms, and 30 at most | 100 ms |

A box that's nicked and turned all the way through spreads its wax wider, and has taken up to 8.1 MB. The limit on its size is tried on boxes that are steered in five ways.

### The shelf

- The shelf lists the bottles, newest first. Any but the one on the table can be put on the table, or thrown away. A bottle gets its name when it's first kept.
- **Proved: the shelf loses a bottle only when it's thrown away, never grows past twelve, and gives out each name once.** This is proved only for the list that the page holds in memory. That list is read afresh at each visit and by Use them here, and it's only tested that the bottles and their names outlast that. (shelf.stet)
- **Proved: a kept bottle is erased only by Throw away, after a yes,** and is written only after the tab has checked that it has the bottles. This is proved of the page's one way to erase a bottle and its one way to write one. It's only tested that they get the right bottle, and that nothing else harms what's stored. (app.stet)
- New bottle leaves the old one on the shelf. With twelve there it starts nothing, and opens the shelf to say so. `?evenings=` always starts one, and then leaves the address, even one that has a name and password.
- A kept bottle that's gone, or has been read and found garbled, cut short or with wax that doesn't add up or lie in order, is marked "Can't be opened", and can only be thrown away. If it was on the table, the page says so and starts one as on a first visit. That notice stays until it's thrown away or another bottle comes to the table.
- A bottle that the browser fails to read is marked "Couldn't be read", and what's kept of it stays as it is. It can be thrown away, or Put on the table tries again. If that fails too, the bottle on the table stays. If the unread one was on the table, the page says so, and goes on as for a damaged one.
- **Proved: a bottle is only ever unpacked from bytes that the browser has really read,** so a failed read is never judged as if it were the bottle. It's only tested that those are the right bottle's bytes, and that a failed read gets the right mark and notice. (app.stet)

## Limits

Of the wax and the picture:

- Two pieces of wax may share a place. The wall and each icicle keep their wax apart, so a growing puddle or icicle can spread into its neighbor, the wall or the glass, and the wall can spread over an icicle. That's about 1% of the set wax after three evenings, 3 to 6% after twenty, and 7 to 11% after a box. The upright cut shows the older wax where they overlap, so the later looks smaller than it weighs. The level cut is above every icicle and puddle.
- A blown-out candle's pool stays liquid, so about half a gram counts as Running for as long as the flame is out.
- A nick isn't drawn to scale. The rim is rounded off, so a nick looks three quarters as deep as it is. It's given a shadow, and is widened when it's turned to the side, so that it shows. The picture goes by the rim's shape, so that begins at a depth of about a millimeter and a half, which a notch that spills have worn may just reach.
- After steering, it often takes two nicks to bring the drip to the front.
- The page is blank and doesn't respond while it burns the earlier evenings of a first visit, or of `?evenings=`. In a test's browser that's about a second for three, and nine for twenty.

Of the slice:

- Only the level cut has every evening. Look closer enlarges the top of the upright one, and leaves the level one out.
- The larger the mound, the smaller it's drawn. With a whole box on a phone, a millimeter is about a pixel, so a band may be only a few pixels wide at its thickest. A window that's smaller than a phone's leaves the slice little room.
- The wall's wax behind the upright cut isn't drawn, though its icicles are.
- The rim is out of sight while slicing, so a nick can't be seen.

Of the controls:

- High contrast turns the unpicked colors and the legend white.
- A second finger can't press a button while one holds the flame.
- The letter keys need a Latin layout, and no Shift.
- A button's tooltip can lie over the picture while it shows.

Of keeping:

- The browser may empty the shelf by itself, as when the disk is low.
- Clearing the browser's data goes unnoticed while the page is open.
- A bottle that isn't being kept can't be saved once a second tab has opened.
- A bottle that `?evenings=` starts in a background tab can be dropped without a question.
- A bottle that was never kept can use up a name.
- The shelf looks its bottles over at each visit, which takes about half a second for each whole box. Until then an entry has only its name and its buttons.
- A new tab waits for a write that an older one has begun, so it stays blank if the browser has frozen that tab in the middle of one.
- If the record of the names is damaged, the newest bottle comes to the table, and names go on from that one's. So the name of a later one that was thrown away could come again.
- If the browser won't even list the bottles or give the record of their names, the page starts one that isn't being kept, and the shelf looks empty. It tries again every five seconds, and writes nothing until it has read them.

## The code

It's all in site/src. The world is a flat sheet of sites (sheet.stet) that's wrapped around the bottle like a label, and drawn from the side. wax.stet keeps the account, and its methods are the only way to move wax. melting.stet and flow.stet decide what moves where, in floats, so they can be tuned by eye without putting the rules at risk. world.stet ties those together, slice.stet says what the knife finds, and picture/ has the shaders, beginning at picture.stet.

session.stet runs the world in the page, a frame at a time, on the GPU that gpu_finder.stet finds. input.stet holds the visitor's orders until the next frame, and pointers.stet turns the mouse and fingers into a draft. changeover.stet brings a bottle to the table, and address.stet reads `?evenings=` for it. site/style.css begins by naming each kind of window, and the layout that it gets.

parcel.stet turns a bottle into bytes, with one stratum (stratum.stet) for each evening. keeper.stet decides when to keep it, cellar.stet has the browser's storage, tabs.stet decides which tab may write there, and shelf.stet and shelf_sheet.stet are the list and its view. A change to a type that's kept needs `stet accept`.

A module's tests are beside it. The page's are in page/, with a file for each subject, and they share the steps in visitor.tests and the readers in pixels.tests. app.tests has those of the first mound above, the address, the GPU and the keys. The scripts in test/, at the top of the project, drive the built page in Chromium.

The controls use Stet's look, icons, tooltips, shortcuts and dialog, whose Sheet is the shelf. extra/data_table was left out, because the shelf is a short list in one order, with nothing to sort or filter. extra/zoomable was left out, because a drag here makes the draft, and the camera has to redraw the scene to come closer.
