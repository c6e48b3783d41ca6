# Stand on Any Moon

Twelve moons circle a ringed planet. Pin the view to one, let it turn with that moon's orbit, and the same trails redraw themselves as horseshoes, tadpoles and flowers. There are seventeen relationships to find.

1. **Stand on a moon,** by clicking it, its trail or its name in the panel. *Pinned* keeps it in the middle. *Turning* holds it on a line below the planet, along which it slides if its orbit is oval. *Surface* puts you on the ground, on either side of the moon.
2. **Watch another.** You get its whole trail, a count of both moons' laps and a chart of the angle between them. You can hear their laps too.
3. **Name what you see,** and log it. The logbook stays in your browser, and if you erase it, you can undo that until you reload or leave. If you're stuck, ask for a lead.
4. **Travel in time.** Run the clock backward, drag the slider, go to a day, or jump from one of a pair's close passes to the next.

It's written in Stet, whose pages are experimental, and has been tried only in Chromium.

    stet run --watch    # serves the page
    stet test --scripts # the page tests need Chromium, and site/test/ needs Python too
    stet prove

## The rules

Each rule says what's proved of it, or checked by the compiler. **The rest is only tested.** For every rule, that includes the gravity, what the page draws and says, and reading and saving in the browser. Unless a rule says otherwise, it also includes handing the proved code the right day, pair or logbook. The proofs say nothing of a step that crashes, and those about the page's state rest on Stet's experimental model of a page.

**Changing the viewpoint never changes the motion,** nor where a trip under way ends. Only the visitor's own use of a control for time does.

- *Checked by the compiler:* Only the clock and a trip move the sky. Only the time controls start a trip, pause, or change the speed or direction. None of that code can read the viewpoint. The panel's buttons for a close pass or a logged day go through the time controls too, by submitting a form there.
- *Proved:* Pausing, or changing the speed or direction, leaves the time and a trip's end as they were.
- *Only tested:* The clock's rate, which buttons submit that form, and that the viewpoint doesn't reach the clock by a roundabout way, such as through the browser. The tests compare a visitor who sits still with one who keeps changing the view.

**In Turning, zooming in closes in on her moon,** by button, wheel or pinch, and it stays on the sky at every zoom. The planet may not. Each doubling brings the moon halfway to the middle, and the trails keep their shapes. The fitted view, and any wider one, is centered on the planet. None of this is proved.

**In Above, Pinned and Turning, the chosen moons' names, "behind" and "ahead" keep clear of each other,** at a pass or not. A name goes above its moon, unless it would touch the other name, be cut off, hide a chosen moon or seem to name the wrong one. It then takes another side of its moon. "Behind" and "ahead" step up or down to make way. Another moon's name is left out while it would touch one of the four, though it may touch another like itself.

- *Proved:* No two of the four overlap, by the areas that were measured for them, and each is placed if any of its places is free.
- *Only tested:* That one always is free, on the sky and beside the moon. Also measuring the words, the formula for an overlap, leaving out the other names, and the outline of a pass.

**A moment is the same however she reached it.** The clock shows the half hour, and the sky is that of the time shown. Visits start at day 144, 00:00, the earliest moment, where a clock that's running backward pauses and faces forward again.

- *Proved:* On any half hour, the moons' places, trails and recorded angles are exactly those of a clock that simply ran there.
- *Only tested:* The stop at the earliest moment, how the view is framed, and that the page never crashes for want of history that it has dropped.

**Every trip ends paused,** whether it's by day, slider or close pass. It keeps the speed, the direction, the viewpoint, a half-made name and the round of leads, and rings no chimes. A long one says that it's traveling, and a newer one replaces it. "Go to day" takes a whole number from 144 to 2,000, or to the latest day reached, and a logbook entry offers its day if it's in that range. The slider spans day 144 to the latest day reached, or to 288.

- *Proved:* The check on a day accepts just that range, and gives 00:00 of that day. A new trip replaces the old one, and a refused one changes neither the clock nor a trip under way. Arriving pauses the clock. Setting out and arriving keep the speed and the direction.
- *Only tested:* That a trip ends on the day that she asked for. No proof follows her choice to that check, or a trip from setting out to arriving.

**A jump to a close pass lands on one and skips none, and is the same from either moon.** A close pass is a half hour at which two moons are under 90° apart, as seen from the planet, and nearer than at any other within two days either way. A tie goes to the earlier. A jump looks 60 days ahead or back, and not before the earliest moment. Distances are true ones, to the nearest 1,000 km.

- *Proved:* A jump chooses the first pass in its direction, the same from either moon, and is refused only if there's none in reach. The time shown counts as a pass exactly when it is one. The nearest approach is the least distance at any half hour of the last 144 days.
- *Only tested:* The formulas for distance and angle, which the proofs take on trust, and the rounding. The tests compare every pair with a plain model.

**A relationship is credited only when the recorded angles bear it out.** The record has each moon's angle four times a day, for the 144 days up to the time shown. It bears out:

- a *horseshoe*, if the moons never draw level, and the gap between them both grows and shrinks by 270° or more;
- a *tadpole*, if they never draw level, the partner keeps to the named side, and the gap both grows and shrinks by 10° or more;
- a *rhythm* of p:q, if the two numbers differ, and q times the partner's angle less p times the home moon's never varies by a whole turn.

In each case, the record has to cover at least three laps, or three rounds of the rhythm.

- *Proved:* A new pair is logged exactly when the record bears its name out. The page judges by the sky's record at that moment, and by those two moons' own angles, the right way round.
- *Proved:* No record bears out two names for what a partner is doing, and the two moons agree: 3:2 and 2:3, ahead and behind, or a horseshoe from both.
- *Proved:* A name is refused for want of laps only if the moons have done nothing to rule it out. The chart's verdict, which sets its color, is "held" for a true name, and never for one that's refused for slipping or passing.
- *Checked by the compiler:* Only the sky writes a record.
- *Only tested:* Measuring the angles, the numbers above, turning the form's answers into a name, the other reasons for a refusal, and the chart's line and caption.

**Rhythms are whole-number ratios in lowest terms.**

- *Proved:* Every ratio is in lowest terms, and reducing one keeps its proportion.

**Each pair is logged once.**

- *Proved:* No logbook holds a pair twice, from either of its moons, or pairs a moon with itself. Logging puts its entry after all the others, and never drops, moves or rewrites one. The page erases only after a yes.
- *Checked by the compiler:* Only logging, erasing and undoing save anything.
- *Only tested:* That what's saved is that same logbook. So it isn't proved that an entry survives a reload, or another tab's save.

**The total and the leads cover all that there is to find.**

- *Proved:* The total counts exactly the pairs that a record bears out, once each. Those left to find are the ones that aren't logged.
- *Only tested:* That day 144's record, from which the page takes the total, has seventeen, and that later days have the same ones, by sampling 20,000 days.

**A round of leads offers each pair that's left once.**

- *Proved:* A lead shows a pair that's left, isn't in view and hasn't been offered in this round. Those of the moon where the round began come first. A new round begins just when this one has nothing more to offer, or she moves to another moon other than by a lead.
- *Only tested:* That a run of leads reaches every pair, and that logging or opening the logbook leaves the round alone.

**A half-made name stays until either moon changes,** or the page is reloaded.

- *Proved:* A change of viewpoint keeps the form's answers if both moons are the same, and blanks them otherwise.
- *Only tested:* That opening the logbook leaves them alone.

**Picking a pair brings "Name what you see" into sight,** if it's picked by a lead, the field guide, the logbook or a tap on the sky. The panel turns to Observe, and scrolls "Give me a lead" to its top, unless everything from there to the three kinds or the logged name already shows. The grids of moons don't scroll it. None of this is proved.

**Each saved entry is checked on its own.** One is left out if it's malformed, names an unknown moon, pairs a moon with itself, has a ratio that's unreduced or 1:1, is from before day 144, or isn't borne out by day 144's record. If the rest repeat a pair, the first is kept. The page says how many were left out until the next save, which keeps the old text under the key "logbook.replaced", if the browser has room. If a save is the first to meet the damage, the notice follows it. Text with no readable list is refused whole, the visitor is told, and the next save keeps it under "logbook.unread".

- *Proved:* Of the entries that can be read, just each pair's first that's borne out is kept, with its order and its day. All the others are counted as left out. None that's kept is from before day 144.
- *Only tested:* Which entries can be read.

**Undoing an erasing never removes or changes an entry that was logged since, and an entry that comes back is exactly as it was.** The tab that erased offers "Undo erase" until she uses it, erases again, or reloads or leaves the page. Whichever tab undoes first, the logbook lists its entries in the order that she logged them, whatever day the sky showed. Entries that had been left out as damaged don't come back. If a pair has two entries, from either moon, the later one stays. So an undo can replace an older entry that another tab has brought back.

To tell which is later, erasings are numbered, and an entry keeps the number of the first that took it. One that has never been erased is later than all that have.

- *Proved:* An erasing hands over every entry in its order, with its name and its day, and gets a higher number than the logbook's last. An undo keeps just each pair's later entry, unchanged, and lists them by those numbers, with any that tie in their old order. It never removes an entry that has never been erased, or that was first erased after all those that come back.
- *Only tested:* That those numbers give the order of logging, across tabs and saves, by comparing random runs of three tabs with a model. Also that the page puts the right two logbooks together, the offer itself, and that pressing it leaves the clock and the viewpoint alone.

**In a high-contrast theme, a chosen button takes that theme's highlight,** so it can be read and is plainly chosen. This is tested in Chromium's emulation of the light and dark themes.

The chimes' pitches are tested, but no test hears them.

## What was decided

- No figure is scripted. Each moon feels the gravity of the planet and of at most one heavy neighbor, since with every tug included, a system this crowded flies apart. Moons don't collide.
- The recorded angles are mean longitudes, which leave out the hurry and dawdle of an oval orbit.
- The angles alone decide, so a pair counts even if neither moon pulls on the other. Nine of the seventeen are like that, such as Galop and Conga.
- A rhythm needn't swing back, so a near miss that drifts by 359° in 144 days would be credited. Today's moons have no such pair.
- A rhythm's numbers go up to 9, as the form says, so Bolero's 11:3 with Pavane doesn't count. A visitor who says 6:4 is credited with 3:2.
- A round of leads has also run out if its last pair is one that the visitor has put in view herself. That pair then comes early in the next round.
- Every visit starts on day 144 with a full record, so the figures appear at once.
- While the clock runs, the moons glide from the half hour shown toward the next. A pause settles them on the one shown.
- A trip pauses the clock as it sets out, and the sky stays put until it arrives. "Play" meanwhile runs the clock, but the trip still arrives, paused. A jump to a pass, or a name, goes by the time shown, and a day that she only set out for hasn't been reached.
- Only running into the earliest moment turns the clock forward. A trip there keeps its direction.
- The slider counts whole days and lands at 00:00, so from day 155, 08:30, an arrow key goes to day 154 or 156, 00:00.
- "Go to day" takes "2,000" too, since the page writes it so.
- A pass that's exactly 60 days off is within reach, and the 144 days of the nearest approach include both ends.
- "Approaching" compares with the half hour before, so it's still said at the pass itself.
- On an upright phone, the lane switch and the zoom buttons are at the top of the sky, since "behind" and "ahead" are always in its lower half. On any small screen, "Run backward" shows only its icon.
- The outline that marks a close pass breaks off round the two moons' names, "behind" and "ahead".
- Each tab can undo its own latest erasing, even if another tab has erased since.
- An erasing's number is the device's time, or one more than the last if that's higher. So the order outlasts a clock that's set back, or storage that's cleared between two tabs' erasings, though not both at once. A tab that still has an older version of the page saves no numbers, so all that it saves counts as never erased.
- Once a save has failed, a tab doesn't save over what another has saved meanwhile. That goes for erasing too, since it couldn't bring those entries back. The page says that the change wasn't saved.
- Below four frames a second the days may pass more slowly, but each moon is in the same place on a given day.
- Moons are drawn far larger than life, and from the surface the rings are tipped a little. A shared lane is drawn about four times as wide, unless you switch that off.

## The code

In site/src, rules/ has the gravity, the trips, the close passes, the camera, the placing of names, the judging, the leads and the logbook, with no vars or views. state/ holds the running sky, the saved logbook and the viewpoint, which carries the round of leads and the half-made name. draw/ paints the canvas, and views/ has the markup. time_controls.stet stands outside views/, so that it can't read the viewpoint. site/test/ has scripts for what a page test can't do, which is to force colors and to read where the canvas drew its words. What the compiler checks is set out in app.stet and package.stet, and rules/bond.stet defines the relationships.

Gravity only ever runs forward. rules/almanac.stet keeps what it has worked out in chapters of eight days, about 25 MB for 2,000 days. It drops those that are over 2,000 days from the time shown, and keeps just enough to work them out again. A first trip to day 2,000 takes about a second on a desktop, spread over frames, and the days before it then take one frame to reach.

The page uses Stet's look, icons, tabs, dialog, extra/gestures and the buttons of extra/zoomable. These parts were left:

- Zoomable's frame enlarges a finished picture, and the sky has to be redrawn at each scale.
- extra/data_table, since the logbook is a short list of pictures, with nothing to sort.
- widgets/range_slider, which is for two thumbs. The slider is the browser's own.
- Toasts, since a verdict belongs beside its evidence, and should stay there. "Undo erase" belongs in the Logbook tab, and has to stay too.
- Tooltips, shortcuts, menus, combobox and extra/panes, since the controls are few, and are laid out in one narrow panel and a bar.
