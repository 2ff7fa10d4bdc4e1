# Reviews

## 2027-01-08, of commit 99ad820

I found two small bugs, both in choosing a station, and no wrong figure.

I drove the built page in Chromium with a mouse, keys and emulated touch, from 390 to 1,920 px wide.

- 600 random steps on ten rivers, two of each kind, with 75 deletions, reloads and a rising river. The
  strips' flows, flags, number of gaps, total, counts and clock matched a separate model at every
  step, and so did logbook.csv's counts, times and totals. The model took its depths and turns from
  the page.
- A sensible plan on every seventh river of each kind, through the rules alone. All 7,145 gave a
  debrief, and from 64% of them (Thunder Flats) to 96% (Heron Bend) earned three stars.
- Killing the browser 0.1 s and 1.5 s after a deletion and after leaving a river, which lost nothing.
  Full storage, no IndexedDB, a damaged entry, two tabs at once, and the previous release's data.
- Double clicks, a held Enter, odd river numbers, and the chooser in the ticket's three windows.

### Bugs

1. **On a phone, scrolling from the picture changes her station.**
   - Input: on a 390 × 800 touch screen, stretch the tape on Alder Run No. 1, and tap the river at
     3.00 m. "Sound, then count" is below the screen's edge, so swipe up to reach it, starting in the
     water near 8.30 m. Tap the button.
   - Right: she counts at 3.00 m. The swipe only scrolled, and she chose no other station.
   - Seen: the page scrolls, but the station becomes 8.30 m too. The count is booked there, for 0.691,
     and she's left with 13 counts and 16:13. Deleting it gives back neither the count nor the time.
2. **A double click on the answer to a question moves her to another mark.**
   - Input: at 1,280 × 800, count at 3.00, 5.00 and 9.00 m on Alder Run No. 1. Go to 5.00 m, choose
     "Delete this station", and double-click "Delete it". Then click "Sound, then count".
   - Right: as in the ticket's case 2, she counts afresh at 5.00 m, for a total of 2.545.
   - Seen: the station is deleted, but she's now at 9.70 m. She pays 19 s to sound there, and gets no
     count. A double click on "Keep it" moves her to 8.70 m, and one on "Keep wading" to 8.00 m.

### For the owner to decide

README.md named the first three gaps, though not all that follows from them.

1. **A rollback can lose an entry for good.** Finish entry 1, and then entry 2 with a deletion in it.
   Load the previous release (9eefd18), which lists only entry 1 and gives no warning, and finish a
   gauging. Back on this release, entry 2 is that new gauging, and the first one is gone from the
   logbook. A tab that was merely left open on the old release did no harm: it said that it couldn't save.
2. **An entry that can't be read can sign her off.** With blind tries of three stars, three stars,
   abandoned and three stars, damage the third. She's then "Signed off, by entries 1, 2 and 4". The
   logbook warns of one unread entry, but logbook.csv says "signed off", and only skips the number.
3. **With storage full, a reload undoes a finish.** She has seen the true flow and the bed, and is
   wading again in a try that's still blind. The page does warn that it couldn't save.
4. **A phone's notebook leaves out the turns and the meter's height,** at 640 px and under. So it can't
   show her which station was counted at 0.2 by mistake, which is the ticket's reason for deleting.
5. **Of two counts started at the same instant in two tabs, one was lost,** along with its cost, and
   with no warning. It took a script to do that.

## 2027-01-08, a second look, of commit a1320d6

I found one small bug, in high-contrast mode, and no wrong figure or lost data. The code hasn't
changed since the review above, so I looked at the debrief, the logbook and the browser's settings.

- 110 gaugings of all five kinds in the built page, with 35 repeats, six abandoned and one sign-off.
  Their moves were loaded as saved visits, and ended with the page's controls. The stars, largest
  cause, blind tries, last tries, sign-off and logbook.csv matched a separate model, which took its
  figures from the page. Each finished entry, on five pages, reopened on the debrief that it first had.
- All 49,995 rivers, through the rules alone. Each can earn three stars. Counting at 0.2 and 0.8 just
  where weed is drawn, as Crowfoot Ford's briefing says, earned them on 495 of 500.
- A tab that was frozen, and one that came back by the Back button, after another had made four
  entries. Blocked storage, site data cleared under an open tab, IndexedDB full and then freed, plain
  HTTP, and four languages in time zones from UTC−11 to UTC+14.
- The shortcuts inside each dialog and with Ctrl, Alt or Meta, a drag that ends outside the picture,
  large type, and the chooser in windows down to 320 × 256 px.
- Two things that no test watches. The foam does drift backward in eddies. The meter's clicks fall
  behind a fast count, with 92 for 105 turns, which does no harm.

### Bugs

1. **In high-contrast mode, the debrief's largest cause can't be read.**
   - Input: turn on forced colors, as Windows' contrast themes do. I used Chromium's emulation. On
     Giant's Marbles No. 77, count for 40 s at 0.6 at 2.20, 4.00 and 5.20 m, and finish.
   - Right: "Eddies" and "+24.7%" are as plain as the other four causes, and the legend gives the
     current's colors. Showing those is what SPEC.md asks of the debrief.
   - Seen: the chosen cause, which starts as the largest, is white on #f3f2ee in the light theme and
     black on #272420 in the dark one. It can only be read by choosing another. The other causes have
     no bars, and the legend is two empty boxes, so nothing says what speed a color is.

Bug 2 of the review above also happens with other buttons. On a 390 × 800 touch screen, count at 3.00,
5.00 and 9.00 m on Alder Run No. 1, open the logbook, and double-tap "Back to your gauging": she moves
from 9.00 m to 2.80 m. Two taps 0.4 s apart on "Stretch the tape" leave the meter at 0.2.

### For the owner to decide

1. **Over weed, a third count makes her answer worse, and the page never says so.** On Crowfoot Ford
   No. 3, count for 40 s every 0.60 m from 1.70 to 7.70. Use 0.2 and 0.8 at 4.10, 4.70, 5.30, 6.50 and
   7.10 m, and 0.6 elsewhere. She's off by −1.4%. Count at 0.6 first at those five as well, which is
   where the meter starts, and she's off by −5.6% and misses "Within 5%". The debrief blames meter
   height for −5.3%, and tells her that "over weed it takes 0.2 and 0.8", which she did. The average
   follows README.md, but nothing on the page says that the count at 0.6 stays in it, at double weight.
