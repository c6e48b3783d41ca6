# Stand on Any Moon

Twelve moons circle a ringed planet. Pin the view to one, let it turn with that moon's orbit, and the same trails redraw themselves as horseshoes, tadpoles and flowers. There are seventeen relationships to find.

1. **Stand on a moon,** by clicking it, its trail or its name. *Pinned* keeps it in the middle. *Turning* holds it on a line below the planet, along which it slides if its orbit is oval. *Surface* puts you on the ground, on either side of the moon.
2. **Watch another.** You get its whole trail, a count of both moons' laps and a chart of the angle between them. You can hear their laps too.
3. **Name what you see,** and log it. The logbook stays in your browser. If you're stuck, ask for a lead.

It's written in Stet, whose pages are experimental, and has been tried only in Chromium.

    stet run --watch    # serves the page
    stet test           # the page tests need Chromium
    stet prove

## The rules

**Changing the viewpoint never changes the motion.** The compiler checks that only the clock moves the moons, and that only the time controls call for a change of speed or a pause (app.stet). A page test compares a visitor who keeps changing the view with one who sits still.

**A relationship is credited only when the recorded angles bear it out.** The record has each moon's angle four times a day, for the last 144 days. bond.stet says what has to be true of it:

- In a *horseshoe*, the moons never draw level, and the gap between them both grows and shrinks by 270° or more.
- In a *tadpole*, they never draw level, the partner keeps to the named side, and the gap both grows and shrinks by 10° or more.
- In a *rhythm* of p:q, the two numbers differ, and q times the partner's angle less p times the home moon's never varies by a whole turn.
- In each case, the record covers at least three laps, or three rounds of the rhythm.

It's proved that the logbook takes a new pair exactly when that holds, and that no record bears out two different names for what the partner is doing. Measuring the angles, and handing the right pair's to the logbook, are only tested.

**Rhythms are whole-number ratios in lowest terms.** It's proved that every ratio is in lowest terms, and that reducing one keeps its proportion. Its wording on the page is only tested.

**Each pair is logged once.** It's proved that no logbook holds a pair twice, from either of its moons, and that proposing a name leaves the earlier entries as they were.

The gravity, the views, the charts and the saving are only tested. One test samples 20,000 days, and always finds the same seventeen relationships. The notes' pitches are tested, but no test hears them. A saved logbook is refused if it repeats a pair or has an unreduced ratio, but its entries aren't judged again.

## What was decided

- No figure is scripted. Each moon feels the gravity of the planet and of at most one heavy neighbor, since with every tug included, a system this crowded flies apart. Moons don't collide.
- The recorded angles are mean longitudes, which leave out the hurry and dawdle of an oval orbit.
- The angles alone decide. So two moons that both keep time with a third can be credited with each other, though neither pulls on the other.
- A rhythm's numbers go up to 9. A visitor who says 6:4 is credited with 3:2.
- Every visit starts on day 144 with a full record, so the figures appear at once.
- Moons are drawn far larger than life, and from the surface the rings are tipped a little. A shared lane is drawn about four times as wide, unless you switch that off.

## The code

In site/src, rules/ has the gravity, the camera, the judging and the logbook, with no vars or views. state/ holds the running sky, the viewpoint and the saved logbook. draw/ paints the canvas, and views/ has the markup.

The page uses Stet's look, icons, tabs, dialog, extra/gestures and the buttons of extra/zoomable. These parts were left:

- Zoomable's frame enlarges a finished picture, and the sky has to be redrawn at each scale.
- extra/data_table, since the logbook is a short list of pictures, with nothing to sort.
- Toasts, since a verdict belongs beside its evidence, and should stay there.
- Tooltips, shortcuts, menus, combobox and extra/panes, since the controls are few, and are laid out in one narrow panel and a bar.
