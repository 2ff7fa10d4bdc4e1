# Wading a Stream Gauging

This web page trains new field staff at a stream gauge network to measure a river's flow. The
trainee, called "she" below, wades a simulated river with a tape, a rod and a current meter, before
the rain raises it. She has only so many counts of the meter, and the water is too cloudy to see the
bed. A debrief then uncovers the true river, and shows where her error came from. Her logbook signs
her off on each kind of river, and she can download it to hand in.

## Gauge a river

The page is written in Stet, and needs no server of its own. To start it, run this with Node 22.15
or later, and open the address that it prints.

    stet run --watch

In a fresh browser, it opens on Alder Run No. 1.

1. Press "Stretch the tape". You're now at the tape's 1.60 m mark.
2. Press "Sound, then count", and let the count play out. The rod finds the depth, and the meter's
   turns are counted for 40 s at 0.6 of the way down. That makes your first station.
3. Move on 0.60 m, by pressing Shift and the right arrow, and then the right arrow alone. You can
   also click the river, or use the slider.
4. Repeat steps 2 and 3 until you've counted at 9.40 m. Your notebook's total is 2.453 m³/s, with no
   counts and 0:58 left.
5. Press "Finish, and see the river". The debrief says "One for the record", with three stars, a true
   flow of 2.462 m³/s, an error of −0.4% and a scatter of 1.8%.

"Choose a river" has the others, and the page's field guide lists the keys.

## The rules

### Rivers

- There are five kinds of river, with 9,999 of each, and a numbered river never changes. Each kind
  has its own counts, minutes and permitted share, which its briefing gives.
- The foam shows fast water and eddies. With reduced motion, still arrows take its place. They point
  as it would drift, are longer where it's faster, and tell no more than it does.
- Once its minutes are up, the river rises 12 cm in eight more. No work goes on past that.

### Fieldwork

A move is one thing that she does: stretching the tape, sounding, counting, deleting a station or
finishing. A move that's refused changes nothing.

- She starts at the near edge with all of her counts. The tape goes up first, by its button or by
  dragging the reel to the far bank.
- Pointing at a place is free, and shows nothing of its depth. Until she sounds it, she stands at the
  same depth everywhere, with her legs lost in the water.
- A station is on one of the tape's 10 cm marks, in the water. It's sounded once, before any count.
- A count lasts from 10 to 60 s, at 0.2, 0.6 or 0.8 of the depth, and uses up one of her counts. The
  meter needs at least 12 cm of water at 0.6, and 25 cm at the other heights. Its vane gives the
  direction, so an eddy can be missed but can't be booked backward.
- The clock runs only for work. That's 15 s to sound, 15 s to set the meter, the count itself, and 5 s
  for each meter waded from where she last worked.
- A count is offered just when she could take it, along with any sounding that it needs. Water that
  she hasn't sounded is taken to be deep enough, and may turn out not to be.
- A reading is booked at the station and height where it was taken. A second count at one height
  replaces the first.
- She may finish at any time while wading, and a finished gauging can't be changed. If she could still take a
  count, the page asks first when she has a flag, a wide gap or no count in her notebook.

### Deleting a station

- While she's wading, she may delete any station, even with no counts or time left. If it has a
  count, even one that she's still watching, the page asks first.
- Its sounding and all of its counts go. The notebook, the picture, the advice and the debrief are
  those of the stations that remain. She may sound and count there afresh, at the usual cost.
- Deleting takes no time, and doesn't move her. What she spent stays spent, and is in her logbook
  entry's counts and time worked.
- If another tab has meanwhile changed that station, or ended the gauging, nothing is deleted.

### The notebook

- It uses the midsection method. Each station that has a count gets a strip, which reaches halfway
  to its neighbors, and each edge of the water gets one with no depth. The strips cover the water's
  width, with each centimeter in exactly one.
- A station's speed is the mean of its counts, with double weight for 0.6. So over weed, 0.2 and 0.8
  alone do better. The controls remind her of a count at 0.6 while the meter is at another height
  there, and the debrief's word on meter height says so if any station has both.
- A strip's flow is its width × depth × speed, to the nearest liter a second, which is the last digit
  that's printed. The flows add up exactly to the total, and upstream flow subtracts.
- A strip's share is the size of its flow over the size of the total. It's printed with no sign,
  though an upstream strip's bar hangs below the line.
- A strip is flagged just when it carries more than the permitted share, even in an eddy. Its share
  is rounded up, so it never seems to say otherwise. If the total is zero, every strip that carries
  water is flagged.

### Gaps and advice

- A gap runs between neighboring stations that have counts, or between one and the water's edge. It's
  wide if it's more than a sixth of the water's width. A wide gap isn't a flag, and changes no share.
- From the first count on, the notebook lists each wide gap in the tape's order, in the debrief too.
  Its "Try" link goes to the mark at its middle, rounded toward the near bank.
- No mark is suggested unless a 10 s count at 0.6 would be offered there. A longer count, or one at
  another height, may still be refused.
- Where the advice would say that no strip is over its share, it names the widest gap instead. In a
  tie, that's the one nearest the near bank.

### The debrief and its stars

- The true flow is the one on arrival. The debrief splits her miss, strip by strip, among wide
  spacing, eddies, short counts, meter height and the rising river. The five add up to the liter,
  though their rounded percentages may not.
- The scatter is the sizes of the strips' short-count errors, added up, over the true flow. The
  debrief always gives it with its limit, which is 5%, or 12% on Thunder Flats.
- One star is for a total within 5% of the true flow. One is for a total, other than zero, with no
  flag and no wide gap. The third takes both, with no cause of error over 2%, and the scatter within
  its limit. The debrief says that the scatter cost her that star if nothing else did.
- Errors and the scatter are judged as they're printed, to a tenth of a percent.
- Her best stars on each kind of river count every try.

### The logbook

- Finishing makes one entry, even with an empty notebook. Leaving an unfinished gauging for any river
  after a sounding, even a deleted one, makes an abandoned entry, with no stars. The chooser keeps its
  warning of that in sight, with its buttons. Reloading or closing a tab abandons nothing.
- Entries are numbered from 1, never change, and are never dropped to make room. Each has the local
  date on which it was made, and the figures of its own notebook and debrief.
- A gauging is blind if no earlier entry has its kind and number, and is otherwise a repeat. "Any"
  and "On to…" pick a river that would be blind, if there is one. A repeat's debrief also gives her
  latest earlier finished try there.
- She's signed off on a kind of river, for good, by the first three of its blind entries in a row
  that have at least eight stars between them. Repeats and other kinds neither help nor break the run.
- The logbook shows 25 entries to a page. An old entry opens on its debrief, or on just its notebook
  if it was abandoned. Looking costs nothing, and no key or link does fieldwork meanwhile.
- The download, logbook.csv, has every entry, oldest first. Only the entry that earned a sign-off
  says "signed off".
- An entry that can't be read keeps its number, and breaks any run that it lies within, on every kind
  of river. The logbook warns of that. In logbook.csv, its line has only its number and the result
  "unreadable". Blind tries and repeats go by the other entries.

### Saving

- Her gauging, logbook and best stars are kept in the browser, are the same in all of its tabs, and
  outlast a crash. A count is saved as it starts, so no reload or second tab can give it back.
- An entry is made in the same save that ends its gauging, so full storage or a crash keeps both or
  neither. The newest entry or two keep a copy there, from which a damaged one is filed again.
- A gauging that an earlier release saved is judged by today's rules, and the best stars that she
  earned then stay. If it was finished before there was a logbook, it becomes entry 1, dated the day
  that it's found.

### Touches and clicks

- A touch that scrolls or zooms the page, or stops it from gliding, chooses nothing. In the picture, a
  finger or a pen chooses by a tap or a sideways drag. The slider jumps to any finger, and goes back
  if that one was only scrolling or pinching.
- A second click or tap at the same spot, within half a second, does nothing to what the first one
  brought there. The same spot is within 8 pixels for a mouse, and 40 for a finger or a pen. Quick
  presses of a control that stays put each count, and so do keys.

## What's proved, and what's only tested

These are proved, for every gauging and every logbook.

- **Fieldwork follows its rules** for which moves are allowed, what they cost, when a count is offered,
  where a reading is booked and what a deletion takes. No other reading is lost or changed.
- **The notebook follows its rules** for strips, speeds, flows, the total, shares, flags, wide gaps and
  the marks that can be suggested. A station whose counts all ran upstream never adds to the total.
- **The debrief's errors add up,** and its stars follow from them and the notebook. Leaving over a
  sixth of the water with no count earns one star at most.
- **The logbook follows its rules** for making and numbering entries, blind tries, picking a river, a
  repeat's last try and signing off. A sign-off always takes three different rivers, each finished
  with at least two stars, and with no unreadable entry between them.

These are only tested.

- **The river** is tested for its shape, its rise, its true flow and its readings, and a checksum pins
  a sounding and a count in every one. With each kind's counts, minutes and share, a sensible plan has
  to earn three stars on most of 20 rivers, and seldom with 10 s counts.
- **Which cause gets the blame** is tested, and which is called the largest. So the errors and the
  scatter that the third star is judged by aren't proved.
- **That there's an answer at all** is tested on generated gaugings, since the proofs only say what
  an answer is. A negative depth, a true flow that isn't positive and an overflow are caught at run time.
- **The controls** are tested to make and play the right moves, to ask first, and to say when she has
  no time for another count.
- **Saving and filing** are tested with several tabs, full storage and damaged entries, including the
  newest. It's proved that a deletion goes ahead just when she's wading, and the river, the station and
  the newest entry's number are as she saw them. That this protects another tab's work is only tested.
- **What the page prints and draws** is tested, with its advice, its warnings, old entries and
  logbook.csv. A script reads each screen's pixels in light and dark forced colors.
- **Touches and clicks** are tested by swiping and pinching from every control of the fieldwork, and by
  pressing the labeled buttons twice. Touches, the pen and forced colors are all emulated.

No test listens to the meter's clicks, sees the picture's animations run, kills a real browser or
times the page. A finger that stops the page from gliding, and a double tap on a busy page, were only
tried by hand.

## Limits

- The rivers are made for teaching, and aren't a hydraulic model. Real gaugings aim for 5% in a strip,
  while these permit 10 to 15%, to keep an exercise short.
- Stet's pages are experimental, and this one has only been tried in Chromium. There, by hand, a
  logbook of 500 entries opened in 0.13 s and one of 5,000 in 0.5 s, and neither slowed a count.
- The logbook lives in one browser, and is kept on her honor. Nothing stops her from clearing it,
  editing it, or trying a river in another browser first.
- A river that she has seen may pass for blind, if its entry can't be read or she tried it before
  there was a logbook. An unreadable entry may also cost her a sign-off that she earned.
- With storage full, the page warns her and carries on, but a reload undoes the unsaved work and its
  cost. If that was a finish, its entry goes too, and the river still counts as blind.
- Two tabs that save within a few milliseconds may lose one move, with no warning.
- At 640 pixels and under, the notebook leaves out the turns and the meter's height. So a phone can't
  show her which station she counted at the wrong height.
- A release from before deleting can't read a gauging or an entry that has a deletion, so reload any
  tab that's still running one. After a rollback to a release that can't read her newest entry, her
  next gauging may take its number, and that entry is then lost for good.

## The code

    stet test           # runs the tests, some of which need Chromium
    stet test --scripts # also runs the scripts in test/ on the built site
    stet prove          # proves the claims
    stet release        # writes the site to site/dist

The page is in site/src.

- rules/ has the rules and their claims, with no vars or views. package.stet lets only these and the
  debrief's picture look under the water.
- slots.stet and archive.stet hold all that's saved. outing.stet derives the present gauging from
  that, and travel.stet leaves it for another.
- kit.stet has her place and her meter's settings, count_show.stet plays a count out, and screen.stet
  says what's showing. None of that is saved.
- pointer.stet and keys.stet decide what a press or a key means.
- app.stet, panels/ and picture/ draw the page, and handing_in.stet writes logbook.csv.
- driving.tests, saves.tests, tables.tests and rules/fixtures.tests have the tests' helpers.

The spec functions and the tests' models look like copies of the code that they check. Keep them
apart, or one slip would change both. An entry keeps its figures, but its debrief is drawn again from
its moves, so a release that changes how a gauging is judged has to judge old entries as they were.

The page uses Stet's look, icons, dialog, tabs, shortcuts and data table. It leaves out zoomable,
since a drag in the picture moves the reel or the trainee, and the chart has to stay lined up under
it. It leaves out toasts and tooltips too, since its advice should stay in view, and on a touch
screen. The logbook's table has cards of its own, since the data table's are only for a phone's width.
