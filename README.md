# Stand on Any Moon

This page is for seeing how orbits relate to each other. Twelve moons circle a ringed planet, and from above their paths look like dull circles. Pin the view to one moon, let it turn with that moon's orbit, and the same trails become horseshoes, tadpoles and flowers. There are seventeen relationships to find, and a logbook in your browser keeps those that you name.

## Running it

The page is written in Stet, whose pages are experimental, and has been tried only in Chromium. Run this in the project's folder:

    stet run

1. Open http://127.0.0.1:8080.
2. Under "Stand on a moon", press **Jig**. The view now turns with Jig's orbit.
3. Under "Watch another", press **Reel**. Its trail is a horseshoe, with Jig in the gap.
4. Press **Horseshoe**, and then **Log it**. The panel says "Reel trades lanes with Jig each time that they meet.", and the Logbook tab says "1 of 17".

"Give me a lead" shows another pair, and "Hear each lap" makes the two moons chime. You can also pick a moon by clicking it or its trail. Under the sky, *Pinned* keeps your moon in the middle, *Turning* holds it on a line below the planet, and *Surface* puts you on its ground, on either side. The controls beside those run the clock either way, or take a trip to another day.

Run `stet prove` for the proofs, and `stet test --scripts` for the tests, which need Chromium and Python.

## The rules

The first four are those of SPEC.md.

**Changing the viewpoint never changes the motion,** nor where a trip through time ends. Only the visitor's own use of a control for time does.

**A relationship is credited only when the recorded angles bear it out.** The record has each moon's angle four times a day, for the 144 days up to the time shown. These are mean longitudes, which leave out the hurry and dawdle of an oval orbit. The record has to cover three laps, or three rounds of a rhythm.

- In a *horseshoe*, the moons never draw level, and their gap both grows and shrinks by 270° or more.
- In a *tadpole*, they never draw level, the partner keeps to the named side, and the gap both grows and shrinks by 10° or more.
- In a *rhythm* of p:q, the numbers differ, and q times the partner's angle less p times the home moon's never varies by a whole turn. It needn't swing back.

The angles alone decide, so a pair counts even if neither moon pulls on the other.

**Rhythms are whole-number ratios in lowest terms,** so 6:4 is credited as 3:2. The numbers go up to 9.

**Each pair is logged once,** from either of its moons. The logbook keeps the order of logging, whatever day the sky showed.

### Time

**A moment is the same however she reached it.** Visits start with a full record at day 144, 00:00, the earliest moment. A clock that runs back to it pauses and faces forward. The clock shows the half hour, and names and jumps go by the time shown. Running moons glide toward the next half hour, and a pause settles them on the one shown. Below four frames a second, the days may pass more slowly.

**Every trip ends paused,** whether it's by day, slider or close pass. It pauses the clock as it sets out, and the sky waits unless she presses "Play". A long trip says that it's traveling, and a newer one replaces it. A trip rings no chimes, and keeps the speed, the viewpoint, a half-made name, the round of leads and the direction, even at day 144.

**A trip to a day lands at 00:00.** "Go to day" takes a whole number from 144 to 2,000, with or without the comma, or to the latest day reached. A logbook entry offers its day if it's in that range. The slider counts whole days from 144 to 288, or to the latest day reached. Setting out for a day doesn't count as reaching it.

**A jump to a close pass skips none, and is the same from either moon.** A close pass is a half hour at which two moons are under 90° apart, as seen from the planet, and nearer than at any other within two days. A tie goes to the earlier. A jump looks up to and including 60 days away, but not before the earliest moment. Distances are true ones, to the nearest 1,000 km. The nearest approach covers the last 144 days, with both ends. "Approaching" compares with the half hour before, so it's still said at the pass.

### The logbook

**The total and the leads cover all that there is to find.** A round of leads offers each unlogged pair once, starting with those of her own moon. It skips the pair that's in view. A new round begins only when this one has nothing more to offer, or she moves to another moon other than by a lead.

**A half-made name stays until either moon changes,** or the page is reloaded.

**Each saved entry is checked on its own.** One is left out if it's malformed, names an unknown moon, pairs a moon with itself, has a ratio that's unreduced or 1:1, is from before day 144, or isn't borne out by day 144's record. If the rest repeat a pair, the first is kept. The page says how many were left out until the next save, which keeps the old text under "logbook.replaced" if there's room. If logging or undoing is the first to meet the damage, the notice follows that save. Text with no readable list is refused whole, she's told, and the next save keeps it under "logbook.unread".

**Erasing asks first, and can be undone.** Each tab offers to undo its own latest erasing, whatever other tabs have done, until she uses the offer, reloads or leaves. Entries come back exactly as they were, but damaged ones stay out. An undo never removes or changes what was logged since. Whichever tab undoes first, the order of logging holds, and a pair with two entries keeps the later. That order outlasts a clock that's set back, or storage that's cleared between two erasings, but not both at once. Whatever an older version of the page saves counts as never erased, and so as the latest.

**After a failed save, a tab doesn't save over another tab's changes,** even to erase. It says that its change wasn't saved.

### The picture

**No figure is scripted.** Each moon feels the planet and at most one heavy neighbor, since with every tug included the system flies apart. Moons don't collide, and are drawn far larger than life. From the surface the rings are tipped a little. A lane, which is an orbit that moons share, is drawn about four times as wide, unless she switches that off.

**In Turning, zooming in closes in on her moon,** by button, wheel or pinch. Each doubling brings it halfway to the middle, so it stays on the sky, though the planet may not. The trails keep their shapes. The fitted view, and any wider one, is centered on the planet.

**In Above, Pinned and Turning, the chosen moons' names, "behind" and "ahead" keep clear of each other.** A name goes above its moon, unless it would touch the other, be cut off, hide a chosen moon or seem to name the wrong one. It then takes another side. "Behind" and "ahead" step up or down to make way, and a close pass's outline breaks off round all four. Another moon's name is left out while it would touch one of the four, though it may touch another like itself.

**Picking a pair brings "Name what you see" into sight,** if it's picked by a lead, the field guide, the logbook or a tap on the sky. The panel turns to Observe, and scrolls "Give me a lead" to its top, unless everything from there to the three kinds or the logged name already shows. The grids of moons don't scroll it.

**The controls adapt to the screen.** On an upright phone, the lane switch and the zoom buttons are at the top of the sky. On any small screen, "Run backward" shows only its icon. In a high-contrast theme, a chosen button takes the theme's highlight.

## What is proved, and what is only tested

The compiler checks that only the clock and a trip move the sky, that only the time controls direct them, and that none of that code can read the viewpoint. It also checks that only the sky writes a record, and that only logging, erasing and undoing save anything.

These things are proved:

- **The motion.** On any half hour, the places, trails and recorded angles are exactly those of a clock that simply ran there. Pausing, or changing the speed or direction, leaves the time and a trip's end alone.
- **Crediting.** A new pair is logged exactly when the sky's record at that moment bears its name out, by those two moons' own angles. No record bears out two names for what a partner is doing, and the two moons agree, as with 3:2 and 2:3. A name is refused for want of laps only if nothing else rules it out. The chart's verdict is "held" for a true name, and never for one that's refused for slipping or passing.
- **Ratios.** Every ratio is in lowest terms, and reducing one keeps its proportion.
- **Logging.** No logbook holds a pair twice, pairs a moon with itself or has an entry from before day 144. Logging puts its entry last, and never drops, moves or rewrites another.
- **Trips.** The check on a day accepts just the range above, and gives 00:00 of that day. A new trip replaces the old one, and a refused one changes neither the clock nor a trip under way. Arriving pauses the clock. Setting out and arriving keep the speed and the direction.
- **Close passes.** A jump chooses the first pass in its direction, the same from either moon, and is refused only if there's none in reach. The time shown counts as a pass exactly when it is one. The nearest approach is the least distance at any half hour of the last 144 days.
- **The total, the leads and the form.** The total counts each pair that a record bears out, once, and those left are the unlogged ones. A lead shows a pair that's left, isn't in view and is new to its round, and rounds begin as the rule says. A change of viewpoint keeps a half-made name just if both moons stay.
- **Saved entries.** Of those that can be read, just each pair's first that's borne out is kept, with its order and its day. All the others are counted as left out.
- **Erasing.** The page erases only after a yes. An erasing gets a higher number than the logbook's last, and hands over every entry in order, marked with the number of the first erasing that took it. An undo keeps just each pair's later entry by those numbers, unchanged, and sorts by them, with ties in their old order. It never removes an entry that has never been erased, or was first erased after all those that come back.
- **Names on the sky.** The areas measured for the four words never overlap, and each word is placed if any of its places is free.

The proofs say nothing of a step that crashes, and those about the page's state rest on Stet's experimental model of a page. **Everything else is only tested,** including these things:

- Only tests check the gravity, the clock, zooming, what the page draws and says, and reading and saving in the browser.
- The proofs take on trust the thresholds above, and the formulas for angles, distances and overlaps. Except as said above, they also trust the page to hand them the right day, name, pair or logbook.
- No proof follows a trip from her choice to its arrival, or a run of leads to every pair.
- Tests compare a restless visitor with a still one, in case the viewpoint reaches the clock through the browser, or through the form by which the panel's buttons ask for a trip.
- Tests find seventeen relationships on day 144, and the same ones in samples of 20,000 days.
- Random runs of three tabs, compared with a model, check that the erasings' numbers give the order of logging.
- Tests check that each of the four words finds a free place beside its moon. High contrast is tested in Chromium's emulation, and no test hears the chimes.

## Known limits

- After a failed save and another tab's save, a tab can't save again, and a reload loses what it logged. An undo that can't be saved uses up the offer.
- On a phone, the Logbook keeps Observe's scroll, so it can open past "Undo erase".
- Words cover the sky at 360 by 560 and 667 by 375, the controls don't fit at 568 by 320, and there's no sky at 320 by 256.
- "Approaching" and "retreating" are as time runs forward, even while the clock runs backward.

## The code

In site/src, rules/ has the rules and their claims, state/ holds the sky, the logbook and the viewpoint, draw/ paints the canvas, and views/ has the markup. time_controls.stet stands outside views/, so that it can't read the viewpoint. app.stet and package.stet set out what the compiler checks. The page tests are filed by subject, and share helpers.tests and saved_text.tests. The scripts in site/test/ force colors and read the canvas's words, which a page test can't do.

Gravity only runs forward, so rules/almanac.stet keeps the history within 2,000 days of the time shown, and can work the rest out again. Each 2,000 days take about 25 MB, and about a second to work out.

The page uses Stet's look, icons, tabs, dialog, extra/gestures and the buttons of extra/zoomable. It leaves these parts:

- Zoomable's frame enlarges a finished picture, and the sky has to be redrawn at each scale.
- extra/data_table doesn't suit a short list of pictures with nothing to sort, and widgets/range_slider is for two thumbs.
- Toasts go away, but a verdict and "Undo erase" have to stay where they belong.
- The controls are too few to need tooltips, shortcuts, menus, combobox or extra/panes.
