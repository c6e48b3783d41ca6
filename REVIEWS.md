# Reviews

The four bugs below have since been fixed, as have zooming in the Turning view and a saved day of -5. The owner has left the other points as built.

## 2027-01-08, at a4f41d0

### Bugs

Both need two tabs, A and B, that have each erased. Start with an empty logbook, paused at day 144.

1. **An undo loses the newer entry of a pair, and says nothing.**
   - *Input:* In A, stand on Jig, log Reel's horseshoe, and erase. In B, go to day 200, stand on Reel, log Jig's horseshoe, and erase. Press "Undo erase" in A, and then in B.
   - *Right answer:* "Jig trades lanes with Reel", of day 200. README.md says that each tab can undo its own erasing, that an entry stays away only if she has logged its pair again, and that the newer entry then stays. She logged nothing after B erased.
   - *What it did:* The only entry, shown and saved, is the older "Reel trades lanes with Jig", of day 144. The pair is still credited, but B's entry is gone for good.
2. **After two undos, an entry that was logged later is listed as older.**
   - *Input:* In A, stand on Jig, log Reel's horseshoe, and erase. In B, go to day 200, log Samba 2:1 from Pavane, and erase. Press "Undo erase" in A, and then in B.
   - *Right answer:* Samba's entry above the horseshoe. README.md says that erased entries come back "as older than any that were logged since, in any tab". Samba's was logged after A erased.
   - *What it did:* Both tabs list the horseshoe (day 144) above Samba's entry (day 200).

### For the owner to decide

I saw each of these, and none breaks a written rule.

- **After one failed save, a tab may never save again.** With the storage full, log a pair in A. Make room, and log another in B. Every save in A then fails, even once B is closed, and a reload loses all that A logged: three entries, in my try. A does say "Your changes couldn't be saved on this device", but not that more room won't help. Should it merge the two logbooks, as an undo does?
- **An undo that can't be saved uses up the offer.** Erase, fill the storage, and undo. The entries show, with that same notice. Making room saves nothing until she logs another pair, and a reload before then gives "0 of 17".
- **On a phone, "Undo erase" is out of sight once she has logged more.** At 390 by 844, erase, log three pairs and open the Logbook. It keeps Observe's scroll, so it opens at its foot, on "Start a new logbook", with the offer 335 pixels above the panel. Erasing again loses the first logbook for good, and the question doesn't say so.
- **Logging an erased pair again costs its old entry.** Log the horseshoe on day 500, erase, log it on day 200, and undo. Day 500's entry doesn't come back, and the page doesn't say so. README.md decides this, but the ticket says that "every entry" comes back.
- **The controls don't fit a small, wide window.** At 568 by 320, "Above" is mostly off the screen and the slider has no track. At 320 by 256, which is a laptop at 400% zoom, there's no sky. 844 by 390 is fine.

### What I tried, and found sound

All but the first were on the built page, in Chromium.

- The rules alone, run natively for 600,000 days. The seventeen were borne out at every reading up to day 30,000, and every second day after. A survey of each day up to 2,200, and of every 200th after, found no others.
- 198 jumps to a close pass, over all 66 pairs, from days 144, 777 and 2,000. Every time, distance, nearest approach and refusal matched a separate model.
- Double clicks on "Erase" and "Undo erase", erasing in one tab while the other asks, erasing twice, leaving and coming Back, the focus after erasing, and blocked storage.
- Saved text that's empty, deeply nested or 20,000 entries long, and entries with odd ratios and days. A hand-written day of -5 is kept and shown.
- Fifteen odd texts in "Go to day", dragging the slider as the clock runs, a pinch from one point, 1,200 random presses, and the outline at day 155, 08:30, on a desktop and a phone.

I didn't listen to the chimes, or try another browser.

## 2027-01-08, a second look, at d1753ee

The code hasn't changed since the review above, so its two bugs are still open.

### Bugs

Both are about what can be read. I found no wrong verdict, lost entry or crash. Start paused at day 144.

1. **At some close passes, the moons' names are printed over each other, or over "behind".**
   - *Input:* At 390 by 844, stand on Polka, watch Conga, and press "Next close pass". At 1280 by 840, do the same from Galop, watching Tango. Or stand on Samba, watch Tango, and press it twice.
   - *Right answer:* Both names and "behind" can be read. The ticket says of those words, at a close pass, "Keep those easy to read."
   - *What it did:* At day 149, 00:00, "Conga" covers "Polka". At day 146, 13:30, "Tango" covers "behind". At day 151, 00:00, the names read "SamTango", and on the phone "SaTango". Of 260 passes in the Turning view, the first two of each pair from each moon, the names overlapped each other, "behind" or "ahead" in 21 on the phone and 8 on the desktop. Jig and Reel's, which the ticket's case uses, were clear.
2. **In a high-contrast theme, the chosen moons' names all but vanish from the panel.**
   - *Input:* Turn on forced colors, as Windows' contrast themes do. I used Chromium's emulation. Stand on Pavane, and watch Minuet.
   - *Right answer:* The two chosen buttons can be read, like the other moons'. A visitor turns that theme on in order to read.
   - *What it did:* "Pavane" and "Minuet" are white on a pale tint in the light theme, and black on a dark tint in the dark one.

### For the owner to decide

- **In the Turning view, zooming in loses the moons.** Stand on Jig, watch Reel, go to the next close pass, and press "Zoom in" once. The planet fills the sky, and both moons and the mark are off it. The sky can't be dragged, so zooming doesn't help with bug 1 there either. Should it zoom toward her moon?
- **Running backward, a moon that's coming nearer is "retreating".** On Jig's surface, run back from day 165. Reel grows, and goes from 377,000 to 352,000 km, "and retreating". That follows from README.md, but reads as a mistake.
- **A short phone leaves little sky.** At 360 by 560, it's 117 pixels high, and in the Surface view the distance is printed over the partner's name and the visitor. At 667 by 375, from Waltz watching Pavane, the caption covers a good part of the orbits, and the zoom buttons cover Pavane at their first pass.

### What I tried, and found sound

All on the built page, in Chromium. The long runs had their frames speeded up and their painting stubbed out.

- Every wrong name that the form can make, and a right one where there is one, for every pair from both moons, on day 1,777. Of those 11,042, just the seventeen were credited, from either moon, as their periods and places predict.
- A trip to every day from 144 to 2,000. After running on to day 12,000, so that history had been dropped, 150 trips back gave the same sky, chart and numbers, as did running backward from day 5,000 to 144. The script's heap was 13 MB at day 30,000.
- A round of leads from each of the twelve moons, which reached all seventeen.
- The notes that the chimes start, forward and backward, and that there are none when she presses "Play" during a trip.
- The slider past its old end, by keys, and after an interrupted touch. Dragging off the sky, and 24-pixel text.
- Coming Back after another tab has logged, clearing the storage from another tab, and the copies that are kept of damaged text, through an erasing and its undoing.

I didn't listen to the chimes, or try another browser or a real phone.
