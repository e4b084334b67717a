# Let the Line Meander

This is a web page for people who love maps. You draw a border between two imaginary countries, and
it becomes a river. Over 600 springs its bends swell and creep downstream, necks break through, and
loops are left as lakes. What builds up is a survey poster, with each era's channel in its own
color, each lake's year, and the scraps of land that are stranded on the wrong side of the border.

It's written in Stet, whose pages are experimental, and it has only been tried in Chromium.

## Making a poster

You need Stet, and Node 22.15 or later. Run this in the project's folder:

    stet run

1. Open http://127.0.0.1:8080. On a first visit the opening map plays from 1660. If you've asked
   your system for less motion, press **Play**.
2. Press **Fast**, and wait until the years stop in 2000. The panel now counts 14 lakes, and says
   that Valdoria has 273 km² stranded across the river.
3. Press **Save poster**. The browser downloads meander-2000.png, which is 3240 by 2460 pixels.

To make a map of your own, drag across the map with **Border**, or press **Surprise me**. Paint
**Rock** to turn the river or hold it still, and rub that out with the **Eraser**. **Look** pans and
zooms. The slider goes back to any year, and so does a lake's button. You can name the river and the
countries too.

## What's proved, and what's only tested

Stet's compiler has proved the main rules, for every border and whatever is painted. The river stays
one unbroken line and never enters rock. A loop is cut off only at a narrow neck, and makes exactly
one lake with its year. Labels keep off the river if there's room, and a name that's placed on open
land is clear of the water and the rock. An undamaged file that opens brings back exactly the years
that were saved.

[The rules](#the-rules) give the exact words under "Proved", and nothing else there is proved. The
proofs stop at the values that are handed to the drawing, and say nothing of a call that panics or
never ends. These things are only tested:

- **The river.** Tests check that it moves at all, that bends grow outward and creep downstream, and
  that rock on both banks holds it still. They also measure the stranded land.
- **Borders, rock and Undo.** Tests cover turning a stroke into a border, which ground a brush
  covers, which year's rock the page hands to a new border, Undo and the other controls.
- **The labels.** Tests cover which part of a lake has to stay in view, which place a label prefers,
  where its leader ends, and that a label which has room never pushes out another.
- **The names.** Tests cover measuring the letters, choosing the shapes, and charting all the land
  that's open. They check that a name is on its own side and off the other name, that it moves when
  it should, and that the page catches up with it.
- **The drawing.** Tests check its colors and sizes, read the years and names from a saved poster,
  and hold the rock's outline against the river. Scripts check that a heavily painted map doesn't
  stall the page for half a second, and that the poster outlasts a graphics restart.
- **Files and the shelf.** Tests check that a good file opens, even from an earlier page, with its
  names, checkboxes and poster, and that a damaged one doesn't. They cover Cancel, the shelf's list,
  and that Keep and Remove act on the right map.
- **The remembered map.** All of that is only tested, and so is asking before you leave.

How smoothly it plays, how quickly a map opens, storage that's switched off, tabs that press Keep in
the same instant and the look of the shelf's pictures were only tried by hand. The subtitle, the key
and names beyond A to Z were checked by eye.

## The rules

### The river

The map is 100 by 60 km, and the channel is 900 m wide. The river is a list of points in whole
meters. The stretch from one point to the next is a reach, and is usually 300 to 640 m long. Rock is
made of round stones on a grid of 500 m. A survey is one border's river in all its recorded years.

Proved, in every year:

- **The river is one unbroken line between its two ends.** Each point is less than a channel's width
  from the next, and the ends never move.
- **It never enters rock.** No part of the channel, out to both banks, overlaps a stone.
- **A loop is cut off only when its neck is narrower than the channel,** measured between two of the
  river's points. Nothing else can lose a loop, since a point moves at most 200 m in a spring, and
  one that's dropped for being crowded is within 300 m of one that's kept.
- **No neck is missed, and no reach passes through another.** A loop of under 10 reaches is cut off
  only if the river crosses itself there, so its banks may overlap and its lake may be tiny. Between
  the points a neck may be a little narrower, and where a point lies exactly on a reach a crossing
  isn't ruled out.
- **Every cutoff makes exactly one lake,** which is that very loop and has that year. There's no
  lake without a cutoff. A loop that's still drawn shut once the stroke has been smoothed is a lake
  from 1400, and one that's drawn on a larger loop may be cut off with it, as one lake.
- **Each year goes on from the year before,** by one spring, and keeps all its lakes as they were.
  Playing and sliding change no year that's been recorded.

The stranded figures leave out scraps of under 1 km². The drawing takes two liberties: a lake's ends
silt up over its first years, and the outline of rock is smoothed.

### Borders, rock and Undo

Proved:

- **Painting and erasing change the rock from that year on.** That year's river and lakes stay as
  they were, and so do the earlier years. Stones land just where they're brushed and clear of the
  river, and no spring moves one. If the rock did change, the later years are forgotten, along with
  any rock that was painted in them.
- **A new border keeps the rock, and cuts a gorge through any that's in its way.** In 1400 it has
  the stones of the year that was shown, and no others. It lacks only those whose middles are within
  965 m of the new river's midstream. Rock never gets a stroke refused.

Also:

- A stroke is carried on to the map's edges, and flows the way that it was drawn. One that leaves
  the map and comes back is joined by a straight line. Only a finger, a pen or the main button
  draws, and a half-drawn border is dropped if you press Escape or the window loses the focus.
- An end that doubles back by up to 2 km is a slip, and is left out. To double back is to finish
  behind the furthest point reached, in the way that the stroke was heading over the kilometer
  before that point. A right angle, a longer turn or a curl that's over a kilometer wide is
  followed.
- The year whose rock is kept is the one that's shown as the stroke ends. The soil, the years, the
  channels and the lakes start afresh, and a gorge's stones don't return with a later border.
  Surprise me starts on bare land.
- Rock that's painted across the river lands on both banks, and holds that stretch's place. A cutoff
  may still bypass the stretch, which then ends up in a lake.
- Undo takes back a border with its rock, a stroke of rock or the opening of a map, and returns to
  the year in which that was done. It keeps the last 20 steps.

### The lakes' labels

A label is a box of 3.2 by 1.5 km, on its lake or with a leader to it. A good place for one is
inside the frame, off the channel out to both banks, and off the other labels. It also doesn't help
to hide over half of any lake's lasting water. That's what silt will leave, counted as the middle
half of the lake's points.

Proved, in every year:

- **Each lake has exactly one label,** which has its year and is anchored on it, even if the lake
  lies wholly under the river.
- **Each label is in a good place, if there's one within six labels' distance,** with the others
  where they are. That's 19.2 km across and 9 km up or down from the lake's tip, and every meter of
  it counts. Otherwise the label is written on its lake regardless.
- **A label is where it was the year before,** unless that's no longer a good place among the others
  as they now stand. Painting, erasing and sliding move none.
- **The step that chooses a place leaves a kilometer to spare from the bank,** if any good place
  within that distance does. It gives a new label its first choice, if that's such a place.

Also:

- That a label is inside the frame is checked each time that one is made.
- A label's first choice is at or near its lake's tip, or beside a small lake. After that it prefers
  its own lake to a leader, and a near place to a far one. It keeps off the end of another label's
  leader, unless it would lose the spare kilometer by doing so.
- When a label is placed or moved, its leader ends on a part of its lake that neither the river nor
  silt covers, if there is one. A leader may cross the river, and passes under other labels.
- Labels move one at a time, and none is shuffled along to make room. But one that has to be written
  on its lake pushes out any that's in its way.

### The countries' names

Each name is written once and whole, on its own side of the original border. It's placed by a chart
of what covers each 250 m square. Open land is clear of the border, the river, the old channels and
their pale ground, the lakes, their labels and leaders, the hatching and the rock. A name with no
open land is written on top of whatever is there, on a patch of its country's color.

Proved, once the names have caught up with the map:

- **When a name is placed, no room on the chart is missed.** It takes one of its own shapes, inside
  the frame. It goes on open land if any shape fits there, and keeps last year's place and size if
  that's still open. Failing that it keeps off the water if it can, and failing that it stays inside
  its own country.
- **A name without a patch is clear** of all those things, at the sizes in ink.stet and labels.stet,
  though missing the hatching is only tested.
- **A name without a patch stays put** in a year with no cutoff, if the river, rock and the other
  name aren't on it, and no label or leader has just moved onto it.

Also:

- A name on open land moves only when something comes within a kilometer of it. It shrinks if it has
  to, from at most 25 px down to 9 px. At 9 px it may close up its letters, wrap between its words,
  or turn to read up the map. If the whole country is still too small, a word is broken. Failing
  that the name crosses the border, though it never covers the other name.
- A name on a patch goes back to open land when a cutoff or the eraser frees some, and looks again
  if a label moves onto it. It doesn't move for the land that a label leaves free. One that's on
  water also looks for drier ground every 25 years.
- A patch never hides the river, though it may hide part of a lake, or a label. Letters that cross
  the river are pale there, and pass under its dark banks.
- A name's place follows from the history up to the year that's shown. So a year looks the same
  however you got to it, and the saved poster matches the page.
- If the rock changed in most years, the places take a few seconds after a new name or after Undo.
  Meanwhile the page shows the names as they last were along that border, or none. Save poster and
  Keep wait for them, and give the map as it was when you pressed.
- A name can miss a clearing that's only a few hundred meters larger than itself. A lake's silted
  ends count as lake, and old channels and hatching count even while they're hidden.
- A name holds 24 characters, of which an emoji counts as two or more. The panel shortens one that's
  too wide for its figures.

### Files and the shelf

A map is its border and soil, every recorded year with its rock, the year that's shown, the three
names and the two checkboxes. The tool, the pace, the zoom and Undo's steps aren't part of it.
**Save map** downloads it, as meander-1900.map in 1900. **Open map** takes such a file, and so does
dropping one on the page. **Keep** puts a copy on a shelf of 12, which all this browser's tabs
share, and **My maps** lists it, newest first.

Proved:

- **Whatever a file holds, a map that opens keeps the proved rules of the river and the labels.** A
  file holds only what was done to the river, and opening plays its years again.
- **A map that opens is exactly the one that was saved,** with the same soil and year, and the same
  river, rock, lakes and labels in every recorded year. It's proved that a file fits just one
  survey, and every opening checks that its survey fits. This covers an undamaged file from this
  version of the page. Any other relies on a checksum and fingerprints, which are only tested.
- **Nothing on the page but Remove takes a map off the shelf.** Keep writes under a new random id,
  and only if the shelf that it has just read has fewer than 12 maps and none that's the same. It
  counts a map as kept only if the browser says that it's stored.

Also:

- A map comes back paused in its year. Opening is one step of Undo, which brings back the earlier
  map with its names and checkboxes. If it takes over a second, the page says so and offers Cancel.
- Whatever isn't a whole map, or wouldn't come back exactly, is refused with a message and changes
  nothing. A forged file may open.
- If several files are dropped, the first is opened. A map that's opened while another is on its way
  takes that one's place, unless that's the remembered map.
- A map on the shelf never changes, and Remove asks first. One that can't be read stays listed.
- If storage is full or switched off, the page says so, and files still work.

### The remembered map

- The browser remembers one map, the last that was changed in any tab, at most two seconds behind.
  That begins once you've drawn, painted, named, unticked or opened anything, or pressed Surprise
  me. Playing and sliding then change the map too. Coming back to a map counts as opening it, but
  not as changing it.
- A reload or a later visit opens it with nothing to undo. It never replaces the map in an open tab.
- The browser asks before you leave just when this tab has such a map, and it isn't the remembered
  one. So it may ask about a map that's playing, or that changed in the last second.
- **Nothing that's done in a tab replaces the remembered map until that has arrived there,** unless
  you press Cancel or the map is unreadable. A tab waits only for the map that was remembered when
  it loaded, so it can later replace one that was made since in another tab.
- While the map is on its way, the opening map stands in for it, faded. If you make anything, the
  remembered map arrives as a step of Undo. A map that you open waits its turn, so you end up on
  that one, and Undo returns to the remembered one.
- If the connection keeps it from loading, the page goes on saying so, and offers Try again and
  Cancel. Other maps can be made and opened meanwhile, but aren't remembered. If storage can't be
  read, the page says so, and looks again every two seconds.
- Cancel leaves you the map that's shown, and also drops one that's waiting its turn. If you've made
  anything, that's then remembered. Otherwise the browser keeps the other until you change
  something.

### Other limits

- Drawing, painting and erasing need a pointer.
- The shelf and the remembered map are lost if the browser clears the site's data, as it does after
  private browsing and may when it's short of room. A file is safer.
- Over plain http, two tabs that press Keep in the same instant could both get the shelf's last
  place.
- The poster's letters come from the device's fonts, so on another device the names may look
  different and stand elsewhere.
- If the browser's graphics restart, the poster comes back by itself, within a second of the canvas
  being given back. Keep and Save poster refuse if that happens while they're drawing.
- A finished map's file is usually 5 to 15 KB, and opens in 1 to 3 seconds. One with 300 lakes took
  9 seconds, and one with 460 took 28. The page answers meanwhile, apart from up to half a second at
  the end.
- Where hundreds of lakes are crowded together, the years go by more slowly than the pace says.
- On a map that's all rock, a straight border holds the page up for 0.2 seconds, and one that
  zigzags all over it for nearly 2. Twenty heavily painted maps in Undo can hold over a gigabyte.

## The code

    stet prove           # proves the claims
    stet test --scripts  # runs the tests, which need Chromium and take about 13 minutes

The page starts in site/src/app.stet, and turn.stet beside it says how long work is done without
stalling the page. The rest is in a folder for each subject, with its tests, and with its files of
lemmas in proofs/.

| Folder | What's there |
|-|-|
| geometry | Points, vectors, and the two banks of a line. |
| river | `stroke` and `sample` make a border. `flow` proposes where each point should go, and only `river` can move one, past the `rock`. `survey` records the years of each `era`, and `stranded` finds the scraps. |
| labels | `labels` has a label and its rules. `room` searches a `rectangle` for a good place, and `labeling` places a whole year's labels. |
| names | `typesetting` lists a name's shapes, and a `plot` is the ground that one takes up. `land` is the chart, and `clearing` searches it near the `heartland`. `one_year` chooses one name's place, and `year_by_year` carries both names through the history. |
| poster | The drawing, which `poster` puts together. `ink` has the sizes that it shares with the chart, and `look` has the names and checkboxes. |
| files | A `record` is a survey written down, `map_file` is its bytes, and `replay` plays it again. `saving` and `opening` are the buttons' work, and `loading` puts a map on the page. |
| shelf | `shelf` stores the kept maps, and `gallery` has Keep and My maps. |
| memory | `recall` brings back the remembered map, and says where it stands. `slot` is its place in storage, `storing` keeps that up to date, `leaving` asks before you go, and `notices` tells you of trouble. |
| state | `session` has the map on the page and Undo, `hand` has the tool, and `commands` has the keys. `shown_names` keeps the names' places up to date, in a `cache` like the poster's. |
| views | The canvas, what floats over it, and the panel's controls. |
| testing | What the tests share: a `visitor`, `maps` and `shapes`, and the means of looking at a poster. |

The scripts in test/ drive the built site in Chromium, and those in slow/ are run by hand, as their
first lines say. A spec function or a test's own geometry may look like a copy of the code that it
checks. Keep the two apart, or one mistake would change both.

**A change to how the river or the labels behave makes the page refuse every map that's been
saved,** since a file has a fingerprint of each year. Tests open the files in test/maps/, to give
warning.

The page uses Stet's look, icons, dialog, toasts, tooltips, shortcuts, undo, uploads and zoomable.
It leaves out extra/data_table, since the lakes are one row of years, the stranded land is two
figures, and the shelf is twelve pictures. It uses Storage's files in place of `storage.records`,
which shows a change before it's stored, when Keep has to know that it was. The offer of Try again
and Cancel isn't a toast, since a toast has one button and can be dismissed.
