# Reviews

## 2027-01-08, at a4f41d0

### Bugs

Both need two tabs, A and B, that have each erased. Start with an empty logbook, paused at day 144.

1. **An undo loses the newer entry of a pair, and says nothing.**
   - *Input:* In A, stand on Jig, log Reel's horseshoe, and erase. In B, go to day 200, stand on Reel, log Jig's horseshoe, and erase. Press "Undo erase" in A, and then in B.
   - *Right answer:* "Jig trades lanes with Reel", of day 200. README.md says that each tab can undo its own erasing, that an entry stays away only if she has logged its pair again, and that the newer entry then stays. She logged nothing after B erased.
   - *What it did:* The only entry, shown and saved, is the older "Reel trades lanes with Jig", of day 144. The pair is still credited, but B's entry is gone for good.
2. **After two undos, an entry that was logged later is listed as older.**
   - *Input:* In A, stand on Jig, log Reel's horseshoe, and erase. In B, go to day 200, log Samba 2:1 from Pavane, and erase. Press "Undo erase" in A, and then in B.
   - *Right answer:* Samba's entry above the horseshoe. README.md says that erased entries come back "as older than any that were logged since, in any tab". Samba's was logged after A erased.
   - *What it did:* Both tabs list the horseshoe (day 144) above Samba's entry (day 200).

### For the owner to decide

I saw each of these, and none breaks a written rule.

- **After one failed save, a tab may never save again.** With the storage full, log a pair in A. Make room, and log another in B. Every save in A then fails, even once B is closed, and a reload loses all that A logged: three entries, in my try. A does say "Your changes couldn't be saved on this device", but not that more room won't help. Should it merge the two logbooks, as an undo does?
- **An undo that can't be saved uses up the offer.** Erase, fill the storage, and undo. The entries show, with that same notice. Making room saves nothing until she logs another pair, and a reload before then gives "0 of 17".
- **On a phone, "Undo erase" is out of sight once she has logged more.** At 390 by 844, erase, log three pairs and open the Logbook. It keeps Observe's scroll, so it opens at its foot, on "Start a new logbook", with the offer 335 pixels above the panel. Erasing again loses the first logbook for good, and the question doesn't say so.
- **Logging an erased pair again costs its old entry.** Log the horseshoe on day 500, erase, log it on day 200, and undo. Day 500's entry doesn't come back, and the page doesn't say so. README.md decides this, but the ticket says that "every entry" comes back.
- **The controls don't fit a small, wide window.** At 568 by 320, "Above" is mostly off the screen and the slider has no track. At 320 by 256, which is a laptop at 400% zoom, there's no sky. 844 by 390 is fine.

### What I tried, and found sound

All but the first were on the built page, in Chromium.

- The rules alone, run natively for 600,000 days. The seventeen were borne out at every reading up to day 30,000, and every second day after. A survey of each day up to 2,200, and of every 200th after, found no others.
- 198 jumps to a close pass, over all 66 pairs, from days 144, 777 and 2,000. Every time, distance, nearest approach and refusal matched a separate model.
- Double clicks on "Erase" and "Undo erase", erasing in one tab while the other asks, erasing twice, leaving and coming Back, the focus after erasing, and blocked storage.
- Saved text that's empty, deeply nested or 20,000 entries long, and entries with odd ratios and days. A hand-written day of -5 is kept and shown.
- Fifteen odd texts in "Go to day", dragging the slider as the clock runs, a pinch from one point, 1,200 random presses, and the outline at day 155, 08:30, on a desktop and a phone.

I didn't listen to the chimes, or try another browser.
