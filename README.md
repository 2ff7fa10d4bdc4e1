# Wading a Stream Gauging

Measure a river's flow with a tape, a rod and a current meter, before the rain raises it. You have
only so many counts of the meter, and the water is too cloudy to see the bed.

1. Stretch the tape, with the button or by dragging the reel to the far bank.
2. Click the river to choose a station, and sound its depth. The foam shows fast water and eddies.
   With reduced motion, still arrows take its place. They point as it would drift, are longer where
   it's faster, and tell no more than it does.
3. Hold the meter at 0.2, 0.6 or 0.8 of the depth, and count its turns for 10 to 60 seconds. The
   notebook makes each station a strip, flags those that carry too much of the river, and lists
   the wide gaps between your counts. You can delete a station that went wrong.
4. Finish. The debrief uncovers the true bed and currents, and splits your error, strip by strip,
   among wide spacing, eddies, short counts, meter height and the rising river.

There are five kinds of river, with 9,999 of each, and a numbered river never changes between
releases. The page's field guide lists the keys. Each gauging goes in your logbook, and three good
ones in a row, on rivers that you've never seen, sign you off on their kind. Your notebook, logbook
and best stars are kept in the browser, and are the same in all of its tabs.

    stet run --watch    # serves the page, and needs Node 22.15 or later
    stet test           # runs the tests, some of which need Chromium
    stet test --scripts # also checks the built site in forced colors
    stet prove          # proves the claims
    stet release        # writes the site to site/dist

It's written in Stet, whose pages are experimental, and it has only been tried in Chromium. The
rivers are made for teaching, and aren't a hydraulic model.

## The rules, and what's proved

These are proved for every gauging. Here "she" is the trainee, and a move is one thing that she does:
stretching the tape, sounding, counting, deleting a station or finishing.

- **The strips cover the width.** They run from one edge of the water to the other, and each
  centimeter is in exactly one. Each station that has a count gets a strip, which reaches halfway to
  its neighbors.
- **Their flows add up to the total,** exactly. Each is its width × depth × speed, to the nearest
  liter a second, which is the last digit that's printed. The speed is the weighted mean of the
  station's counts.
- **Upstream flow subtracts.** The total is the downstream strips less the upstream ones, and a
  station whose counts all ran upstream never adds to it.
- **A strip is flagged just when it carries more than its exercise's permitted share.** The share
  beside it is rounded up, so it never seems to say otherwise.
- **A gap is listed just when it's wider than a sixth of the water,** from the first count on, and in
  the tape's order. It has a link to the mark at its middle, just when that mark can be suggested.
- **Leaving over a sixth of the water with no count earns one star at most,** wherever that is.
- **A move is allowed just when the rules allow it,** and takes the time that they give. They're under
  "Where the brief was silent" and "Deleting a station". A move that's refused changes nothing, and a
  finished gauging can't be changed.
- **A count is offered just when she could take it,** along with any sounding that it needs. Water that
  she hasn't sounded is taken to be deep enough, and may turn out not to be.
- **A mark is only suggested where a 10 s count at 0.6 would be offered.** A longer count there, or one
  at another height, may still be refused.
- **A reading is booked at the station and height where it was taken.** No move loses or changes
  another reading, except that a recount replaces the count at its own height, and a deletion takes
  its own station's.
- **Deleting a station takes its sounding and all of its counts, and leaves the other stations as they
  were.** It gives back no count and no time, and doesn't move her. The rules here for strips, flags,
  gaps and stars hold of the stations that remain.
- **The limits hold.** She starts at the near edge with all of the exercise's counts, each count uses
  up one, and the notebook never holds more than she has used. No work goes on past the time to get out.
- **The debrief's five errors add up to the whole miss** between her total and the true flow, to
  the liter. They're printed as rounded percentages, which may not add up.
- **The stars follow the rule under "Gaps and stars",** from her notebook's total, flags and gaps, and
  the debrief's errors. No gauging earns three with a scatter over its limit.

And these are proved for every logbook. An entry that can't be read is known only by its number, so
blind tries and repeats go by the others.

- **Ending a gauging adds one entry, and changes no other.** That goes for finishing, for leaving
  after a sounding, even a deleted one, and for finding a finished gauging that has no entry. The entry
  has the next number, after any that can't be read. Leaving before a sounding, or finishing again, adds none.
- **An entry's figures are those of its own notebook and debrief,** when it's made.
- **Only a river's first entry is blind,** and no later entry changes that. The rest are repeats. If she
  leaves the river's number as "Any", she gets one with no entry, if there is one. A river that she has
  just abandoned has an entry.
- **A repeat is compared with her latest earlier finished try there,** just when there is one.
- **She's signed off just when three blind entries of that kind in a row have eight stars or more,**
  with no unreadable entry between them, and by the earliest such three. They're always three
  different rivers, each finished with at least two stars. No later entry takes it away.

The proofs stop at these, which are only tested:

- **The river:** how it's generated, how it rises, its true flow, and what the rod and the meter read
  in it. So is each exercise's choice of counts, minutes and share. A sensible plan has to earn three
  stars on most of 20 rivers of each kind, and seldom with 10 s counts. A checksum pins a sounding and
  a count in every river.
- **Which cause gets the blame** for an error, and which is called the largest. So the errors and the
  scatter that the third star is judged by are only tested.
- **That there's an answer at all.** The proofs say what an answer is, if there is one. Tests play
  generated visits through to the debrief. That a depth isn't negative, that the true flow is positive
  and that no sum overflows are checked at run time.
- **Playing her moves:** that each control makes the right move at the mark that she chose, and that
  they're all played, in order. Every notebook, debrief and entry is worked out that way.
- **Saving** her moves and her best stars. A count is saved as it starts, so a reload, a closed tab or
  a second tab can't give it back. But if two tabs save within a few milliseconds, one move may be lost.
  Saves go to the area that Stet restores after a crash. If the browser's storage is full, the page says
  so and carries on, and a reload then undoes the unsaved work and its cost.
- **Asking first,** before she deletes or finishes, and telling when she has no time for another count.
- **Deleting with two tabs open.** It's proved that a deletion goes ahead just when she's still wading,
  and the river, the station and the newest entry's number are as she saw them. It's only tested that
  this is enough to keep her from deleting another tab's work.
- **Keeping the logbook:** that the page calls those rules at the right times, knows a finished
  gauging's entry when it sees it again, and gets each entry onto the disk. An entry is made in the same
  save that ends its gauging, so full storage or a crash keeps both or neither. It's then filed in
  IndexedDB, where counting doesn't touch it. Noticing that the newest entry can't be read is only
  tested too, and so are the warning and the lines of logbook.csv that own up to unreadable entries.
- **What the page prints and draws,** with its reasons for refusing a move and its choice of advice.
  That includes logbook.csv, her last two blind tries, and that looking back does no fieldwork. A script
  reads each screen's pixels in light and dark forced colors, as Chromium emulates them.
- **That scrolling and double clicks choose nothing.** Tests swipe and pinch from every control of the
  fieldwork, and press the page's labeled buttons twice. A finger that stops the page from gliding, and
  a double tap on a busy page, were only tried by hand. All touches were emulated.

No test listens to the meter's clicks, sees the picture's animations run, or kills a real browser.
Nor does any time the page. By hand in Chromium, a logbook of 500 entries opened in 0.13 s and one of
5,000 in 0.5 s, and a count took no longer with either than with one entry.

## What can still cost her

- **A rollback** to a release that can't read her newest entry may give its number to her next
  gauging, and that entry is then lost for good.
- **With storage full,** the page warns that it couldn't save, and a reload undoes the unsaved work.
  If that was a finish, its entry goes too, and a river whose bed she has seen still counts as blind.
- **Two tabs that save at the same instant** may lose one move, such as a count, with no warning.
- **A phone's notebook,** at 640 pixels and under, leaves out the turns and the meter's height. So it
  can't show her which station she counted at the wrong height.

## Where the brief was silent

- It uses the midsection method. Each edge of the water has a strip of its own, with no depth.
- A share is the size of a strip's flow over the size of the net total, so a strong eddy is flagged
  too. It's printed with no sign, though an upstream strip's bar hangs below the line. If the total
  is zero, every strip that carries water is flagged.
- Real gaugings aim for 5% in a strip. These permit 10 to 15%, to keep an exercise short.
- The meter's vane gives the direction, so an eddy can be missed but can't be booked backward.
- The tape goes up first. A station is on one of its 10 cm marks, in the water, and is sounded once,
  before any count, unless it's deleted. The meter needs at least 12 cm of water at 0.6, and 25 cm
  at 0.2 or 0.8.
- Pointing at a place is free, and shows nothing of its depth. The rod goes down when she sounds it.
  Until then she stands at the same depth everywhere, with her legs lost in the water.
- A sounding with no count makes no strip. A second count at one height replaces the first. Counts
  at several heights are averaged, with double weight for 0.6. So over weed, 0.2 and 0.8 alone do
  better. The controls remind her of a station's count at 0.6 while the meter is at another height
  there, and the debrief's word on meter height says so if any station has both.
- The clock runs only for work: 15 s to sound, 15 s to set the meter, the count itself, and 5 s for
  each meter waded. Once the river starts to rise, it comes up 12 cm in eight minutes, and work stops.
- The true flow is the one on arrival. You may finish with flags showing, and try a river again.

## Deleting a station

- While she's wading, she may delete the station at any mark that's sounded, even with no counts or
  time left. If it has a count, even one that she's still watching, the page asks first.
- Its sounding and all of its counts go. The notebook, the picture, the advice and the debrief are
  those of the stations that remain. She may sound and count there afresh, at the usual cost.
- Deleting takes no time, and her next wade starts from where she last worked. What she spent stays
  spent, and is in her entry's counts and time worked.
- **Deleting every station doesn't make a river unseen.** Leaving still abandons the gauging, and her
  next try there is a repeat. Finishing with every count deleted asks first, if she could take another.
- If another tab has meanwhile changed that station, or ended the gauging, nothing is deleted.
- A deletion is saved as one more move. So what's already saved reads as before, but an earlier release
  can't read a gauging or an entry that has one. Reload any tab that's still running one.

## Stray touches and clicks

- A touch that scrolls or zooms the page, or stops it from gliding, chooses nothing. In the picture, a
  finger chooses by a tap or a sideways drag. The slider jumps to any finger, and goes back if that
  one was only scrolling or pinching.
- A second click or tap at the same spot, within half a second, does nothing to what the first one
  brought there. The same spot is within 8 pixels for a mouse, and 40 for a finger or a pen. Quick
  presses of a control that stays put each count, and so do keys.

## Gaps and stars

- A gap runs between neighboring stations that have counts, or between one and the water's edge. A
  sounding alone doesn't end it. It's wide if it's more than a sixth of the water's width.
- Once there's a count, the notebook lists each wide gap, in the debrief too. Its "Try" link goes to
  the mark at its middle, rounded toward the near bank.
- Where the advice would say that no strip is over its share, it names the widest gap instead. In a
  tie, that's the one nearest the near bank, wherever she stands.
- A wide gap isn't a flag, and changes no share. Finishing with either asks first, if you could still
  take a count.
- One star is for a total within 5% of the true flow, and one for a total, other than zero, with no
  flags and no wide gap. The third takes both, with no cause of error over 2%, and a scatter of at
  most 5%, or 12% on Thunder Flats. Errors and the scatter are judged as they're printed, to a tenth
  of a percent.
- The scatter is the sizes of the strips' short-count errors, added up, over the true flow. The
  debrief always gives it with its limit. It says that the scatter cost you the third star if nothing
  else did.
- A saved gauging is judged by these rules, and best stars that were earned under older ones stay.

## The logbook

**It lives in one browser, and is kept on her honor.** Nothing stops her from clearing it, editing
it, or trying a river in another browser first.

- Finishing makes an entry, even with an empty notebook. Leaving an unfinished gauging after a
  sounding, even a deleted one, for any river, makes an abandoned one. The chooser keeps its warning
  of that in sight, with its buttons. Reloading or closing a tab abandons nothing.
- Entries are numbered from 1, and never change. Each has the local date on which it was made.
- A gauging is blind if no earlier entry has its kind and number, and is otherwise a repeat. "Any"
  and "On to…" pick a river that would be blind, if there is one. A repeat's debrief also gives her
  latest earlier finished try there.
- She's signed off on a kind of river, for good, by the first three of its blind entries in a row
  that have at least eight stars between them. An abandoned one has none. Repeats and other kinds
  neither help nor break the run. Best stars count every try, as before.
- An old entry opens on its debrief, or on just its notebook if it was abandoned. Looking costs
  nothing, and no key or link does fieldwork meanwhile.
- logbook.csv has every entry, oldest first. Only the entry that earned a sign-off says "signed off".
- **While an entry can't be read, it breaks any run that it lies within,** on every kind of river,
  since nobody can tell what it held. The logbook warns of that. logbook.csv gives it a line in its
  place, with only its number and the result "unreadable". So she may lose a sign-off that she
  earned, and a repeat of that entry's river may pass for blind.
- The newest entry or two also have a copy in the saved gauging, from which a damaged one is filed again.
- No entry is dropped to make room. The logbook shows 25 to a page, and the download has them all.
- An entry keeps its figures, and its debrief is drawn again from its moves. So a release that changes
  how a gauging is judged has to go on judging old entries as they were.
- **Tries from before there was a logbook are unknown.** A finished gauging that an earlier release
  saved becomes entry 1, dated the day that it's found. It counts as blind, as does her next try at
  any other river that she had already seen.

## The code

In site/src, rules/ has the rules and their claims, with no vars or views. outing.stet has the
state, archive.stet files the logbook's entries, and screen.stet says what a tab is showing. picture/
has the drawings, and panels/ has the controls, the notebook, the debrief and the logbook.
scrolling.stet and double_press.stet listen to the whole window for stray touches and clicks.
package.stet lets only rules/ and the debrief's picture call the functions that look under the water.

The page uses Stet's look, icons, dialog, tabs, shortcuts and data table. It leaves out zoomable,
since a drag in the picture moves the reel or the trainee, and the chart has to stay lined up under
it. It leaves out toasts and tooltips too, since its advice should stay in view, and on a touch
screen. The logbook's table has cards of its own, since the data table's are only for a phone's width.
