# Stand on Any Moon

Twelve moons circle a ringed planet. Pin the view to one, let it turn with that moon's orbit, and the same trails redraw themselves as horseshoes, tadpoles and flowers. There are seventeen relationships to find.

1. **Stand on a moon,** by clicking it, its trail or its name in the panel. *Pinned* keeps it in the middle. *Turning* holds it on a line below the planet, along which it slides if its orbit is oval. *Surface* puts you on the ground, on either side of the moon.
2. **Watch another.** You get its whole trail, a count of both moons' laps and a chart of the angle between them. You can hear their laps too.
3. **Name what you see,** and log it. The logbook stays in your browser, and if you erase it, you can undo that until you reload or leave. If you're stuck, ask for a lead.
4. **Travel in time.** Run the clock backward, drag the slider, go to a day, or jump from one of a pair's close passes to the next.

It's written in Stet, whose pages are experimental, and has been tried only in Chromium.

    stet run --watch    # serves the page
    stet test           # the page tests need Chromium
    stet prove

## The rules

**Changing the viewpoint never changes the motion,** nor where a trip under way ends. Only the visitor's own use of a control for time does. app.stet and package.stet keep the two apart.

- The compiler checks that only the clock's task and a trip's move the sky once it's made, and that only TimeControls calls for a trip, a pause, or a change of speed or direction. None of them can use any of the page's files but the rules and the motion, so none can read the viewpoint. Nor can app.stet, which draws the controls.
- The panel's buttons for a close pass or a logged day are no exception. They're submit buttons of a form in TimeControls, which learns their pair or day from the browser, when she presses one.
- The compiler also checks that other files call just five of motion.stet's functions. It's proved that four leave the time and a trip's end as they were. The fifth starts a trip.
- That doesn't cover what motion.stet's own tasks do, such as the clock's rate, which buttons submit that form, or a viewpoint that's passed along by way of the browser, a view's handler or a var in rules/. Those are only tested. Page tests compare a visitor who sits still with one who changes the view, taps the sky, zooms, walks to the far side, and uses the field guide, a lead and the logbook. Another changes the view during a trip.

**A moment is the same however she reached it.** The clock shows the half hour, and the sky is that of the time shown. Visits start at day 144, 00:00, the earliest moment, where a clock that's running backward pauses and faces forward again.

It's proved that a sky that's on a half hour has exactly the places, trails and record of a clock that simply ran there, whatever moves it has made. Verdicts go by that record. It's only tested that the history is at hand whenever it's read, which would otherwise be a panic. So are the lanes that the camera fits, the clock's wording and the stop at the earliest moment.

**Every trip ends paused,** whether it's by day, slider or close pass. It keeps the speed, the direction, the viewpoint, a half-made name and the round of leads, and rings no chimes. A long one says that it's traveling, and a newer one replaces it. "Go to day" takes a whole number from 144 to 2,000, or to the latest day reached, and a logbook entry offers its day if it's in that range. The slider spans day 144 to the latest day reached, or to 288.

It's proved that just the days in that range are taken, at 00:00, that a trip replaces the destination, that a refused one leaves the time, the pause and the destination alone, and that arriving pauses the clock there. Setting out and arriving are proved to keep the speed and the direction. The rest is only tested, including reading what she types, and the task that carries a trip from one to the other.

**A jump to a close pass lands on one and skips none, and is the same from either moon.** A close pass is a half hour at which two moons are under 90° apart, as seen from the planet, and nearer than at any other within two days either way. A tie goes to the earlier. A jump looks 60 days ahead or back, and not before the earliest moment. Distances are true ones, to the nearest 1,000 km.

That's proved of the half hour that a jump chooses, and so is that it's refused only if there's no pass in reach. It's also proved that the time shown counts as a pass exactly when it is one, and that the nearest approach is the least of every half hour's in the 144 days. Those claims share the formulas for distance and angle with the code, so the formulas are only tested, against a plain model of every pair. So are the rounding, the notices and the mark on the sky.

**A relationship is credited only when the recorded angles bear it out.** The record has each moon's angle four times a day, for the 144 days up to the time shown. bond.stet says what has to be true of it:

- In a *horseshoe*, the moons never draw level, and the gap between them both grows and shrinks by 270° or more.
- In a *tadpole*, they never draw level, the partner keeps to the named side, and the gap both grows and shrinks by 10° or more.
- In a *rhythm* of p:q, the two numbers differ, and q times the partner's angle less p times the home moon's never varies by a whole turn.
- In each case, the record covers at least three laps, or three rounds of the rhythm.

These are proved:

- The logbook takes a new pair exactly when that holds, and no record bears out two different names for what the partner is doing.
- Each moon's measured angle is recorded as its own, adding a reading rewrites no earlier one, and a pair is judged by its own two moons' angles, the right way round.
- A name is borne out from one moon exactly when its converse is from the other: 3:2 and 2:3, ahead and behind, or a horseshoe from both.
- The page judges every proposal by the record that it took from the sky for that proposal, and answers with the logbook's verdict. It calls for erasing only after a yes.
- A name is refused for want of laps only if the moons have done nothing to rule it out. The other reasons for a refusal are only tested.
- The chart never shows a true name as slipping, or one that's refused for slipping or passing as held. Its line and its caption are only tested.

The compiler checks that only the sky writes a record, that only `propose`, `erase` and `undo_erase` in discoveries.stet save anything, and that of those only `erase` calls for a new logbook. No claim sees into the browser's storage, so it's only tested that what `propose` saves is the logbook that it judged. Measuring the angles, the numbers in the first list, and turning the form's answers into a name are only tested too.

**Rhythms are whole-number ratios in lowest terms.** It's proved that every ratio is in lowest terms, and that reducing one keeps its proportion. Its wording on the page is only tested.

**Each pair is logged once.** It's proved that no logbook holds a pair twice, from either of its moons, or pairs a moon with itself, and that none of a logbook's methods drops or rewrites an entry.

**The total and the leads cover all that there is to find.** It's proved that the survey lists exactly the pairs that a record bears out from either moon, once each, and that those left to find are the ones that aren't logged. The page surveys only the opening record. It's only tested that this has seventeen, and that later records have the same ones, by sampling 20,000 days. So is the tally.

**A round of leads offers each pair that's left once.** It's proved that a lead shows a pair that's left, isn't in view and hasn't been offered in this round, and that those of the moon where the round began come first. It's also proved that a new round begins just when this one has nothing more to offer, or the visitor moves to another moon other than by a lead. It's only tested that a run of leads therefore reaches every pair, that the page draws them from those that aren't logged, and that logging or opening the logbook leaves the round alone.

**A half-made name stays until either moon changes,** or the page is reloaded. It's proved that every change of viewpoint keeps the form's answers if both moons are the same, and blanks them otherwise. It's only tested that the form shows them, and that the logbook leaves them alone.

**Picking a pair brings "Name what you see" into sight,** if it's picked by a lead, the field guide, the logbook or a tap on the sky. The panel turns to Observe, and scrolls "Give me a lead" to its top, unless everything from there to the three kinds or the logged name already shows. The grids of moons don't scroll it. This is only tested.

**Each saved entry is checked on its own.** One is left out if it's malformed, names an unknown moon, pairs a moon with itself, has a ratio that's unreduced or 1:1, or isn't borne out. If the rest repeat a pair, the first is kept. The page says how many were left out until the next save, which keeps the old text under the key "logbook.replaced", if the browser has room. If a save is the first to meet the damage, the notice follows it. Text with no readable list is refused whole, the visitor is told, and the next save keeps it under "logbook.unread".

It's proved that, of the entries that can be read, just each pair's first that's borne out is kept, with its order and its day, and that every other item in the list is counted. Reading the text into that list is only tested. So are the notices, and that the page judges by the opening record, which is the same on every visit.

**Undoing an erasing never removes or changes an entry that was logged since, and an entry that comes back is exactly as it was.** The tab that erased offers "Undo erase" until she uses it, erases again, or reloads or leaves the page. The erased entries come back in their old order, as older than any that were logged since, in any tab. Those that had been left out as damaged don't. Nor does one whose pair she has logged again, from either moon, since each pair is logged once and the newer entry has to stay.

It's proved that putting the two logbooks together gives exactly that list, with every name and day unchanged, and leaves no erased pair to be named again. It's only tested that the page puts together what it last erased and the newest saved logbook, and saves the result. So are the offer, the focus and the notices. The compiler checks that `undo_erase` can't work the clock or change the viewpoint.

The gravity, the views and the saving are only tested. The notes' pitches are tested, but no test hears them. The proofs are about calls that return, and those about the page's state rest on Stet's experimental model of a page.

## What was decided

- No figure is scripted. Each moon feels the gravity of the planet and of at most one heavy neighbor, since with every tug included, a system this crowded flies apart. Moons don't collide.
- The recorded angles are mean longitudes, which leave out the hurry and dawdle of an oval orbit.
- The angles alone decide, so a pair counts even if neither moon pulls on the other. Nine of the seventeen are like that, such as Galop and Conga.
- A rhythm needn't swing back, so a near miss that drifts by 359° in 144 days would be credited. Today's moons have no such pair.
- A rhythm's numbers go up to 9, as the form says, so Bolero's 11:3 with Pavane doesn't count. A visitor who says 6:4 is credited with 3:2.
- A round of leads has also run out if its last pair is one that the visitor has put in view herself. That pair then comes early in the next round.
- Every visit starts on day 144 with a full record, so the figures appear at once.
- While the clock runs, the moons glide from the half hour shown toward the next. A pause settles them on the one shown.
- A trip pauses the clock as it sets out, and the sky stays put until it arrives. "Play" meanwhile runs the clock, but the trip still arrives, paused. A jump to a pass, or a name, goes by the time shown, and a day that she only set out for hasn't been reached.
- Only running into the earliest moment turns the clock forward. A trip there keeps its direction.
- The slider counts whole days and lands at 00:00, so from day 155, 08:30, an arrow key goes to day 154 or 156, 00:00.
- "Go to day" takes "2,000" too, since the page writes it so.
- A pass that's exactly 60 days off is within reach, and the 144 days of the nearest approach include both ends.
- "Approaching" compares with the half hour before, so it's still said at the pass itself.
- On an upright phone, the lane switch and the zoom buttons are at the top of the sky, since "behind" and "ahead" are always in its lower half. On any small screen, "Run backward" shows only its icon.
- The outline that marks a close pass breaks off round the two moons' names, "behind" and "ahead".
- Each tab can undo its own latest erasing, even if another tab has erased since.
- Once a save has failed, a tab doesn't save over what another has saved meanwhile. That goes for erasing too, since it couldn't bring those entries back. The page says that the change wasn't saved.
- Below four frames a second the days may pass more slowly, but each moon is in the same place on a given day.
- Moons are drawn far larger than life, and from the surface the rings are tipped a little. A shared lane is drawn about four times as wide, unless you switch that off.

## The code

In site/src, rules/ has the gravity, the trips, the close passes, the camera, the judging, the leads and the logbook, with no vars or views. state/ holds the running sky, the saved logbook and the viewpoint, which carries the round of leads and the half-made name. draw/ paints the canvas, and views/ has the markup. time_controls.stet stands outside views/, so that it can't read the viewpoint.

Gravity only ever runs forward. rules/almanac.stet keeps what it has worked out in chapters of eight days, about 25 MB for 2,000 days. It drops those that are over 2,000 days from the time shown, and keeps just enough to work them out again. A first trip to day 2,000 takes about a second on a desktop, spread over frames, and the days before it then take one frame to reach.

The page uses Stet's look, icons, tabs, dialog, extra/gestures and the buttons of extra/zoomable. These parts were left:

- Zoomable's frame enlarges a finished picture, and the sky has to be redrawn at each scale.
- extra/data_table, since the logbook is a short list of pictures, with nothing to sort.
- widgets/range_slider, which is for two thumbs. The slider is the browser's own.
- Toasts, since a verdict belongs beside its evidence, and should stay there. "Undo erase" belongs in the Logbook tab, and has to stay too.
- Tooltips, shortcuts, menus, combobox and extra/panes, since the controls are few, and are laid out in one narrow panel and a bar.
