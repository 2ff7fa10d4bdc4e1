# Reviews

## 2027-01-08, of commit 99ad820

I found two small bugs, both in choosing a station, and no wrong figure.

I drove the built page in Chromium with a mouse, keys and emulated touch, from 390 to 1,920 px wide.

- 600 random steps on ten rivers, two of each kind, with 75 deletions, reloads and a rising river. The
  strips' flows, flags, number of gaps, total, counts and clock matched a separate model at every
  step, and so did logbook.csv's counts, times and totals. The model took its depths and turns from
  the page.
- A sensible plan on every seventh river of each kind, through the rules alone. All 7,145 gave a
  debrief, and from 64% of them (Thunder Flats) to 96% (Heron Bend) earned three stars.
- Killing the browser 0.1 s and 1.5 s after a deletion and after leaving a river, which lost nothing.
  Full storage, no IndexedDB, a damaged entry, two tabs at once, and the previous release's data.
- Double clicks, a held Enter, odd river numbers, and the chooser in the ticket's three windows.

### Bugs

1. **On a phone, scrolling from the picture changes her station.**
   - Input: on a 390 × 800 touch screen, stretch the tape on Alder Run No. 1, and tap the river at
     3.00 m. "Sound, then count" is below the screen's edge, so swipe up to reach it, starting in the
     water near 8.30 m. Tap the button.
   - Right: she counts at 3.00 m. The swipe only scrolled, and she chose no other station.
   - Seen: the page scrolls, but the station becomes 8.30 m too. The count is booked there, for 0.691,
     and she's left with 13 counts and 16:13. Deleting it gives back neither the count nor the time.
2. **A double click on the answer to a question moves her to another mark.**
   - Input: at 1,280 × 800, count at 3.00, 5.00 and 9.00 m on Alder Run No. 1. Go to 5.00 m, choose
     "Delete this station", and double-click "Delete it". Then click "Sound, then count".
   - Right: as in the ticket's case 2, she counts afresh at 5.00 m, for a total of 2.545.
   - Seen: the station is deleted, but she's now at 9.70 m. She pays 19 s to sound there, and gets no
     count. A double click on "Keep it" moves her to 8.70 m, and one on "Keep wading" to 8.00 m.

### For the owner to decide

README.md named the first three gaps, though not all that follows from them.

1. **A rollback can lose an entry for good.** Finish entry 1, and then entry 2 with a deletion in it.
   Load the previous release (9eefd18), which lists only entry 1 and gives no warning, and finish a
   gauging. Back on this release, entry 2 is that new gauging, and the first one is gone from the
   logbook. A tab that was merely left open on the old release did no harm: it said that it couldn't save.
2. **An entry that can't be read can sign her off.** With blind tries of three stars, three stars,
   abandoned and three stars, damage the third. She's then "Signed off, by entries 1, 2 and 4". The
   logbook warns of one unread entry, but logbook.csv says "signed off", and only skips the number.
3. **With storage full, a reload undoes a finish.** She has seen the true flow and the bed, and is
   wading again in a try that's still blind. The page does warn that it couldn't save.
4. **A phone's notebook leaves out the turns and the meter's height,** at 640 px and under. So it can't
   show her which station was counted at 0.2 by mistake, which is the ticket's reason for deleting.
5. **Of two counts started at the same instant in two tabs, one was lost,** along with its cost, and
   with no warning. It took a script to do that.
