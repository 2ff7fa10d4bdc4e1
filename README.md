# Wading a Stream Gauging

Measure a river's flow with a tape, a rod and a current meter, before the rain raises it. You have
only so many counts of the meter, and the water is too cloudy to see the bed.

1. Stretch the tape, with the button or by dragging the reel to the far bank.
2. Click the river to choose a station, and sound its depth. The foam shows fast water and eddies.
3. Hold the meter at 0.2, 0.6 or 0.8 of the depth, and count its turns for 10 to 60 seconds. The
   notebook makes each station a strip, and flags those that carry too much of the river.
4. Finish. The debrief uncovers the true bed and currents, and splits your error, strip by strip,
   among wide spacing, eddies, short counts, meter height and the rising river.

There are five kinds of river, with 9,999 of each. The page's field guide lists the keys. Your
notebook and best stars are kept in the browser, and are the same in all of its tabs.

    stet run --watch    # serves the page, and needs Node 22.15 or later
    stet test           # runs the tests, some of which need Chromium
    stet prove          # proves the claims
    stet release        # writes the site to site/dist

It's written in Stet, whose pages are experimental, and it has only been tried in Chromium. The
rivers are made for teaching, and aren't a hydraulic model.

## The rules, and what's proved

These are proved for every notebook, of any calculation that returns an answer.

- **The strips cover the width.** They run from one edge of the water to the other, and each
  centimeter is in exactly one. Each station that has a count gets a strip.
- **Their flows add up to the total,** exactly. Each is its width × depth × speed, to the nearest
  liter a second, which is the last digit that's printed.
- **Upstream flow subtracts.** The total is the downstream strips less the upstream ones, and a
  station whose counts all ran upstream never adds to it.
- **A strip is flagged just when it carries more than the permitted share,** and the rounded share
  beside it never seems to say otherwise.
- **The limits hold.** Each count uses up one of the exercise's, no work goes on past the time to get
  out, a move that's refused changes nothing, and a finished gauging can't be changed.
- **The debrief's five errors add up to the whole miss,** to the liter. They're printed as rounded
  percentages, which may not.

The rest is only tested: which moves are allowed and how long they take, that strips meet halfway
between stations, the averaging of several heights, that a reading is booked at the right station
and height, the rivers and their true flow, which cause gets the blame for an error, the stars,
saving, and what the page prints and draws. A test also checks that a sensible plan earns three
stars on most of 20 rivers of each kind. No test listens to the meter's clicks.

## Where the brief was silent

- It uses the midsection method. Each edge of the water has a strip of its own, with no depth.
- A share is the size of a strip's flow over the size of the net total, so a strong eddy is flagged
  too. If the total is zero, every strip that carries water is flagged.
- Real gaugings aim for 5% in a strip. These permit 10 to 15%, to keep an exercise short.
- The meter's vane gives the direction, so an eddy can be missed but can't be booked backward.
- A sounding with no count makes no strip. A second count at one height replaces the first. Counts
  at several heights are averaged, with double weight for 0.6.
- The clock runs only for work: 15 s to sound, 15 s to set the meter, the count itself, and 5 s for
  each meter waded. Once the river starts to rise, it comes up 12 cm in eight minutes, and work stops.
- The true flow is the one on arrival. You may finish with flags showing, and try a river again.

## The code

In site/src, rules/ has the rules and their claims, with no vars or views. outing.stet has the
state, picture/ has the drawings, and panels/ has the controls, the notebook and the debrief.

The page uses Stet's look, icons, dialog, tabs, shortcuts and data table. It leaves out zoomable,
since a drag in the picture moves the reel or the trainee, and the chart has to stay lined up under
it. It leaves out toasts and tooltips too, since its advice should stay in view, and on a touch
screen.
