# Candle in a Bottle

A candle burns in a wine bottle on a restaurant table, and then another, one for each evening. Its drips follow the grooves of earlier ones, freeze into ridges, hang from the bottle's shoulder and drop onto the cloth. It's written in Stet, and needs a browser that has WebGPU.

    stet run      # serves it at http://127.0.0.1:8080
    stet test     # takes about ten minutes, since the page's tests draw in software
    stet prove

| To | Do this | Key |
|-|-|-|
| Steer the drips | Hold the pointer where you want the wax, and the flame leans that way until the rim gives. Hold it above the flame for the back, or wave it for a gust | Arrows |
| Pick a color | Choose one of the little candles, which is burned next | |
| Hurry the evening | Next candle. Otherwise a candle lasts a little over a minute | N |
| See the layers | Slice. It's only a view, so the candle burns on | S |
| Look around | Turn the bottle, or look closer | A, D, Z |
| Stop for a while | Blow the candle out, and light it again | B |

The page opens on the fourth evening. `?evenings=12` opens it after twelve, and any number up to 20 works. A bottle takes a box of 60 candles, and New bottle starts again. Nothing is kept after a reload.

## The slice

One press of Slice shows a band for every finished evening, however the wax was steered. It makes two true cuts, and draws them at the same scale:

- **The upright cut** goes through the middle of the bottle, where it crosses the most evenings. Turn the bottle to cut elsewhere.
- **The level cut** goes through the neck, 35 millimeters below the mouth, which every evening's wax runs past. It's the round face, seen from above with the visitor's side at the bottom.

A dashed line across each face shows where the other was cut. Older wax is nearer the glass, a dark line parts two touching evenings of one color, and the evening that's burning shows as its wax sets in a cut.

The words, the legend and the controls never cover cut wax, and all of both faces is in the window unless the visitor looks closer. So pressing Slice also sits the visitor back. In every view the words have a dark backing.

These limits are left:

- Only the level cut has every evening. Look closer enlarges the top of the upright one, and leaves the level one out.
- The larger the mound, the smaller it's drawn. With a whole box on a phone, a millimeter is about a pixel, so a band may be only a few pixels wide at its thickest. A window that's smaller than a phone's leaves the slice little room.
- An icicle keeps its wax apart from the wall's. So where a mound grows out around an old icicle, or two puddles meet, their shapes overlap in the picture and in the upright cut, though no wax is counted twice. The level cut is above them all.
- When it isn't sliced, a very lopsided mound can grow in behind the words' backing. A button's tooltip can lie over the picture while it shows.

## The rules

Wax is counted in whole micrograms, and a candle weighs 24 grams. These are proved:

- **All wax is unburned, burned, running or set, and the total never drifts.** It's always 24 grams for each candle so far, with the pool counted as running. Rounding the four figures for the page keeps their sum too. (wax.stet, status.stet)
- **The pool spills at the lowest point of its rim.** Each time it's checked, it spills just when it stands higher over the rim than surface tension allows. It drains down to that lowest point, and the drip starts there. That it's checked as the candle burns is only tested. (candle.stet, wax.stet)
- **Wax that has set below the candle stays put.** After any step of the world, all of it is at the same place and depth, in the same evening's layer, so later wax can only lie over it or beside it. Wax on the candle's own side melts again when the flame reaches it. (crust.stet, world.stet)
- **Layers lie in order, and a band has just its evening's wax.** At every site, older wax is nearer the glass. The amounts that a slice is drawn from give an evening a band just where it left wax, beginning and ending with that wax. Choosing the sites of a cut, and turning amounts into millimeters and pixels, are only tested. (wax.stet, crust.stet)
- **Slicing moves no wax.** All that Slice asks of the world is a turn of the bottle, and asking for a turn changes no wax or weight. That the page does nothing more is only tested. (world.stet)

These are only tested:

- The rim gives way on the side that the flame leans to, and the flame follows the pointer.
- A drip follows a groove, goes around a cold ridge, and gets farther with more heat, more wax or a warm track.
- Wax hangs from the shoulder, and puddles on the table.
- Evenings end, through a whole box and under random fiddling. Nothing proves that the program can't panic.
- Every finished evening is at least two millimeters thick somewhere in the slice. That's tried on whole boxes that are steered in five ways, and on random steering.
- The slice is clear of the words and controls in five sizes of window, and stays in view as the bottle turns. The words' contrast is worked out from the style sheet, and not from pixels.
- The picture and the page's text. Tests look at pixels for the room, the bottle, the candle, its pool, the flame, smoke, running and set wax, an icicle, a puddle and the slice. The wick, falling drops, the dust and the hot wire have no such test, and the page has only been run on a software GPU.

## The code

It's all in site/src. The world is a flat sheet of sites (sheet.stet) that's wrapped around the bottle like a label, and drawn from the side. wax.stet keeps the account, and its methods are the only way to move wax. melting.stet and flow.stet decide what moves where, in floats, so they can be tuned by eye without putting the rules at risk. world.stet ties those together, slice.stet says what the knife finds, session.stet runs the world in the page, and picture/ has the shaders, beginning at picture.stet.

The controls use Stet's look, icons, tooltips, shortcuts and dialog. extra/zoomable was left out, because a drag here makes the draft, and the camera has to redraw the scene to come closer.
