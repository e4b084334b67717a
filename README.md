# Let the Line Meander

Draw a border between two imaginary countries, and it becomes a river. Over 600 springs its bends
swell and creep downstream, necks break through, and loops are left as lakes. What builds up is a
survey poster, with each era's channel in its own color, each lake's year, and the scraps of land
that are stranded on the wrong side of the border.

It's written in Stet, whose pages are experimental. It has only been tried in Chromium.

    stet run --watch     # serves it at http://127.0.0.1:8080
    stet test --scripts  # needs Node 22.15 or later, and Chromium
    stet prove

The scripts in test/ and slow/ drive the built site in Chromium. Those in slow/ are run by hand, as
their first lines say.

## Using it

- **Border.** Drag across the map, or press Surprise me. The line is carried on to the map's edges,
  and flows the way that it was drawn. A loop that's drawn shut is a lake from the start, unless it's
  so tiny that it's smoothed away with the hand's tremor, or left out as a slip.
- **If an end of the stroke doubles back by up to 2 km, that slip is left out,** so it doesn't change
  which edge that end goes to. To double back is to finish behind the furthest point reached, in the
  way that the stroke was heading over the kilometer before that point. A right angle, a longer turn
  or a curl that's over a kilometer wide is followed.
- **The rock stays when you draw a border.** It's the rock of the year that's shown as the stroke
  ends, and on the new map it's ordinary rock, there from 1400. The soil, the years, the channels
  and the lakes start afresh. Surprise me starts on bare land.
- **A border that's drawn through rock cuts a gorge,** since the river never enters rock. The stones
  in its way are left out, just as if they'd been painted across it. That goes for where the line is
  carried on to the edges, too. Those stones don't return with a later border, but Undo brings them
  back.
- **Rock** and **Eraser.** Rock in the river's way turns it. Rock that's painted across it lands on
  both banks and holds that stretch's place. It doesn't stop a cutoff from bypassing the stretch,
  which then ends up in a lake.
- **The slider** goes back to any year, and so does a lake's button. Changing the rock in the past
  starts history over from there.
- **Undo** takes back a border with its rock, a stroke of rock or the opening of a map, and returns
  to the year in which that was done. It keeps the last 20 steps.
- **Look** pans and zooms. Name the river and the countries, and **Save poster** downloads a PNG.

A stroke that leaves the map and comes back is joined by a straight line. Twenty heavily painted maps
in Undo can hold over a gigabyte.

If the browser's graphics restart, the poster comes back by itself, within a second of the browser
giving back its canvas. Keep and Save poster draw their own pictures, and refuse if that happens
while they're at it.

Drawing, painting and erasing need a pointer. On a map that's all rock, a straight border holds the
page up for 0.2 seconds, and one that zigzags over the whole map for nearly 2.

## Keeping a map

A map is its border and soil, every recorded year with its rock, the year that's shown, the three
names and the two checkboxes. The tool, the pace, the zoom and Undo's steps aren't part of it.

- **Save map** downloads it, as "meander-1900.map" in 1900. **Open map** takes such a file, and so
  does dropping one on the page.
- **Keep** puts a copy on a shelf that all this browser's tabs share, and **My maps** lists them,
  newest first. The shelf holds 12, and never two that are exactly alike. A map there never changes
  or goes until it's removed, and Remove asks first. One that can't be read stays listed.
- **The browser remembers one map,** the last that was changed in any tab, at most two seconds
  behind. That begins once you've drawn, painted, named, unticked or opened anything, or pressed
  Surprise me. A reload or a later visit opens it with nothing to undo, and it never replaces the
  map in an open tab. The browser asks before you leave just when this tab has such a map, and it
  isn't the remembered one.

A map comes back paused in its year, and exactly as it was. From a file or the shelf that's one step
of Undo, which brings back the earlier map with its names and checkboxes. If opening takes over a
second, the page says so and offers Cancel. Whatever isn't a whole map, or wouldn't come back
exactly, is refused with a message and changes nothing. If storage is full or switched off, the page
says so, and files still work.

**Until the remembered map has arrived in a tab, nothing that's done there replaces it,** unless you
press Cancel or the map itself is unreadable. Meanwhile the browser asks before you leave, if you've
made anything.

- While it's on its way, the opening map stands in for it, faded. If you make anything, the
  remembered map arrives as a step of Undo. A map that you open waits its turn, so you end up on that
  one, and Undo returns to the remembered one.
- If the connection keeps it from loading, the page goes on saying so, and offers Try again and
  Cancel. Other maps can be made and opened meanwhile, but aren't remembered. If storage can't be
  read, the page says so, and looks again every two seconds.
- Cancel leaves you the map that's shown, and also drops one that's waiting its turn. If you've made
  anything, that's then remembered. Otherwise the browser keeps the other until you change something.

Coming back to a map counts as having opened one, but not as changing it. Playing and sliding do
change a map, so **the browser may ask before you leave one that's playing,** or that changed in the
last second.

The limits:

- **A file holds what was done to the river, and opening plays its years again.** A finished map is
  usually 5 to 15 KB, and opens in 1 to 3 seconds. One with 300 lakes took 9 seconds, and one with 460
  took 28, in a file of 33 KB. The page answers meanwhile, apart from up to half a second at the end.
- So **a later page whose river or labels behave differently would refuse today's files,** by a
  fingerprint of each year. Tests keep two such files, to give warning. The same checks catch
  damage, but not forgery: a forged file may open, as a map that keeps every rule.
- The poster's letters come from the device's fonts. With other fonts they look different, and the
  countries' names may stand elsewhere.
- The shelf and the remembered map are lost if the browser clears the site's data, as it does after
  private browsing, and may when it's short of room. A file is safer.
- A name holds 24 characters, of which an emoji counts as two or more.
- If several files are dropped, the first is opened. A map that's opened while another is on its way
  takes that one's place, unless that's the remembered map.
- A tab waits only for the map that was remembered when it loaded. After that the last change in any
  tab wins, so it can replace a map that was made later in another tab, and shown only there.
- On a page that's served over plain http, tabs can't take turns, so two that press Keep in the same
  instant could both get the shelf's last place.

## The lakes' labels

Each lake has one label, 3.2 by 1.5 km, which gives its year. In every year these rules hold:

- No part of a label covers the channel, out to both banks.
- All the labels together leave in view at least half of each lake's lasting water. That's what silt
  will leave, and it's counted as the middle half of the lake's points.
- Labels keep apart and inside the frame, and each is on its own lake or has a leader to it. A
  leader may cross the river, and passes under other labels.

A label stays where it was the year before, unless it would break a rule there. Then it goes where
it has a kilometer to spare from the river's bank, on its own lake if possible, and else close by.
Failing that, it takes any place that keeps the rules. It keeps off the end of another label's
leader, unless it would lose that kilometer by doing so.

A new label is placed in the same way, but first tries the place that it would take if there were no
river. That's at or near its lake's tip, or beside a small lake, and it goes there if that keeps the
rules with the kilometer to spare.

When a label is placed or moved, its leader ends on a part of its lake that the river doesn't cover,
if there is one. The ends that silt up don't count. Each year keeps its labels, so it looks the same
however you got to it.

The limits:

- **If no place within six labels' distance keeps the rules, the label is written on its lake**
  regardless, until there is one. That distance is 19.2 km across and 9 km up or down, from the
  lake's tip. A label that's in its way then moves, or is written on its own lake too.
- A lake may lie wholly under the river, and keeps its label.
- Labels move one at a time, and none is shuffled along to make room for another.
- Where hundreds of lakes are crowded together, the years go by more slowly than the pace says, so
  that the page keeps answering.

## The countries' names

Each name is written once and whole, inside the frame, on its own side of the original border. It
lies on open land, clear of the river, the old channels and their pale ground, the lakes and their
labels, the hatching and the rock. It stays put until something comes closer than a kilometer
to it, and then moves, and shrinks if it has to, from at most 25 px down to 9 px. At 9 px it may
also close up its letters, wrap between its words, or turn to read up the map. It gives way to a
label that has moved onto it, as it does to a new one.

A name's place follows from the history up to the year that's shown. So a year looks the same
however you got to it, and the saved poster matches the page.

On a map whose rock changed in most years, working that out takes a few seconds after a new name, or
after Undo. The page answers meanwhile, and shows the names as they last were along that border, or
none. Save poster and Keep wait for the names as they were typed.

The limits:

- **If a country has no open land that's large enough, its name is written on top** of whatever is
  there, on a patch of the country's color. It covers rock, old channels or hatching in preference
  to water, and goes back to open land when a cutoff or the eraser frees some. A name that's on
  water also looks for drier ground every 25 years, so it may stay on water for that long. A name
  doesn't move just because a label has left some land free.
- **A patch never hides the river,** though it may hide part of a lake, or a label. The river runs on
  over it, and letters that cross the river are pale there, and pass under its dark banks.
- In the panel, a name that's too wide for its stranded figures is shortened.
- Room is measured in squares of 250 m, with a small gap round the letters, so a name can miss a
  clearing that's only a few hundred meters larger than itself. A lake's silted ends count as lake,
  and old channels and hatching count even while they're switched off.
- If the whole country is too small for the name at 9 px, a word is broken across lines. If it's too
  small even for that, as a thin slanting strip may be, the name crosses the border, though it never
  covers the other name.

## The rules

The river is a list of points in whole meters, on a map of 100 by 60 km, and its channel is 900 m
wide. flow.stet proposes where each point should go, and only river.stet can move one. Rock is made
of round stones on a grid of 500 m. A survey is one border's river in all its recorded years.

The stretch from one point to the next is a reach, and is usually 300 to 640 m long. Neighbors on
the river are always close together, so **a loop of under 10 reaches isn't cut off, however narrow
its neck, unless the river crosses itself there.** Its lake may then be tiny.

**Proved of the river,** in every year, whatever the flow proposes and whatever is painted:

- **It's one unbroken line between its two ends.** Each point is less than a channel's width from
  the next, and the ends are the same in every year.
- **It never enters rock.** No part of the channel, out to both banks, overlaps a stone.
- **A loop is cut off only when its neck is narrower than the channel.** A neck is measured between
  two of the river's points, in midstream. Nothing else in a whole spring can lose a loop: a point
  moves at most 200 m, and one that's dropped for being crowded is within 300 m of one that's kept.
- **No neck is missed, and the river doesn't cross itself.** No loop of 10 reaches or more is left
  with a neck that's narrower than the channel, and no reach passes through another. Between the
  points a neck may be a little narrower. In a shorter loop the banks may overlap, and a point may
  lie exactly on a reach, where a crossing isn't ruled out.
- **Every cutoff makes exactly one lake,** which is that very loop, and has that year. There's no
  lake without a cutoff. That goes for loops that are drawn shut, too, once the stroke has been
  smoothed. A loop that's drawn on a larger one may be cut off with it, as one lake.
- **Each year goes on from the year before,** by one spring, and keeps all its lakes as they were.
  Playing and sliding change no year that's been recorded.
- **Painting and erasing change the rock from that year on.** That year's river and lakes stay as
  they were, and so do the earlier years. Stones land just where they're brushed and clear of the
  river, and no spring moves one. If the rock did change, the later years are forgotten, along with
  any rock that was painted in them.
- **A new border never puts rock where there was none.** In 1400 it has the stones of the year that
  was shown, and lacks only those whose middles are within 965 m of the new river's midstream. Rock
  never gets a stroke refused.

**Proved of the labels,** in every year:

- **Each lake has exactly one label,** which has its year and is anchored on it.
- **No label covers the channel, overlaps another or helps to hide over half of a lake's lasting
  water,** unless no place within six labels' distance would do, with the others where they are.
  Then it's on its lake. That goes for every place, to the meter, and for the whole channel between
  the river's points.
- **A label is where it was the year before,** unless it would break a rule there, among the others
  as they now stand. Painting, erasing and sliding move none.

The step that chooses a place is proved to find one with the kilometer to spare, if any within that
distance has it, and to give a new label its first choice if that has. That a label is inside the
frame is checked each time that one is made.

**Proved of the names:**

- **When a name is placed, no room is missed.** It's given a chart of what covers each square of
  the map, and its shapes, which are the sizes and wrappings that it may take. It goes on open land
  if any shape fits there. Failing that it keeps off the water if it can, and failing that it stays
  inside its own country. It's always inside the frame, and it keeps last year's place and size if
  that's still open land.
- **A name that's written without a patch is clear,** in every year and however that was reached.
  Its box misses the border, the river, the old channels, the lakes, their labels and leaders, and
  the rock, at the sizes in ink.stet and labels.stet.
- **A name without a patch stays put** in a year with no cutoff, if the river, rock and the other
  name aren't on it, and no label or leader has just moved onto it. When a name on a patch moves is
  only tested.
- Each name takes one of the shapes that were given for its own country.

**Proved of keeping a map:**

- **Whatever a file holds, a map that opens keeps all those rules** of the river and the labels. No
  river is read from a file, and an opened map is a survey like any other.
- **A map that opens is exactly the one that was saved,** with the same soil and year, and the same
  river, rock, lakes and labels in every recorded year. That's because a file fits just one survey,
  which is proved, and every opening checks that the survey it has made fits the file. The next
  spring depends on nothing else. The proof covers an undamaged file from this version of the page.
  Any other relies on the file's checksum and fingerprints, which are only tested. That a good file
  isn't refused is only tested too.
- **Nothing on the page but Remove takes a map off the shelf.** Keep writes under a new random id,
  and remembering a map writes elsewhere. Keep adds a map only if the shelf that it has just read
  has fewer than 12 and none that's the same, and counts it as kept only if the browser says that
  it's stored. That Keep stores the map that's shown, and that Remove takes just the one that was
  chosen, are only tested.

The proofs stop at the values that are handed to the drawing, and say nothing of a call that panics
or never ends. Those on the names are about the places once they've caught up, and not the ones that
stand in meanwhile. They don't say that the chart leaves open all the land that it could.

**Only tested:**

- That the river moves at all: bends grow outward and creep downstream, and rock on both banks holds
  a stretch still.
- Turning a stroke into a border that follows it, however quickly it's drawn, and leaving out a
  slip. Working out which ground a brush covers.
- That the page takes the rock as the stroke ends, that Undo brings back the earlier map with each
  year's rock, and that Surprise me takes none. That two files from earlier pages still open.
- Working out a label's first choice, and which of a lake's points are its lasting water. That a
  label prefers its own lake to a leader, and a near place to a far one. That its leader ends clear
  of the river, and that a label which has room never pushes out another.
- The stranded land and its figures, which leave out scraps of under 1 km².
- That a name is on its own side, and misses the hatching and the other name.
  That it has open land when there's room, and stays put through a cutoff that's far away. Measuring
  the letters, choosing the shapes, and that a year's places don't depend on how it was reached.
- That no name breaks the river, and that a name across it can be read. That the page catches up
  with the names, and a saved poster has them as typed.
- That naming, zooming, saving and Undo don't stall the page for half a second on a carved map. That
  the poster comes back after the graphics restart, and Keep's picture is then right or refused.
- That the drawing keeps to its sizes. The drawing and the chart take them from one place, and a
  test holds each pixel of a saved poster against the chart. The rock's outline is tried against the
  river for all 65,536 patterns of nearby stones.
- That every map the page makes can be opened, with its names and checkboxes, and has the same
  poster. Refusing a damaged file, and Cancel. Reading the shelf, its order, and that Remove asks
  first. All of remembering a map, across tabs and with storage full, and asking before leaving.
  That it isn't replaced before it arrives, whatever is done or fails meanwhile.
- The controls, Undo and the rest of the drawing. Page tests read the panel's figures and the
  canvas's colors. They also decode the saved poster, and read each lake's year and the countries'
  names from it, by shapes that they learn from its heading. They look at what's under the names,
  and compare them with the page. They know only A to Z and the figures, so the words of the
  subtitle and the key, and names in other scripts, were checked by eye.

How smoothly it plays and how quickly a map opens were only measured by hand. Storage that's
switched off, tabs that press Keep in the same instant, and that the shelf's pictures look like the
poster were only tried by hand.

The drawing takes two liberties. A lake's ends silt up over its first years, and the outline of rock
is smoothed.

## The code

It's all in site/src.

| | |
|-|-|
| The rules | point, rock, river, survey |
| The geography | flow, stroke, banks, stranded, era, sample |
| The labels | labels, patch, room, labeling |
| The names | setting, land, heartland, placing, gazetteer |
| The drawing | ink, poster/ |
| A map's file | record, map_file, replay |
| Lemmas for the proofs | proofs/ |
| The state | session, hand, commands, look, naming, turn, saving, opening, shelf, memory |
| The views | app, map, overlay, toolbox, timeline, findings, dressing, gallery, help |

The page uses Stet's look, icons, dialog, toasts, tooltips, shortcuts, undo, uploads and zoomable.
It leaves out extra/data_table, since the lakes are one row of years, the stranded land is two
figures, and the shelf is twelve pictures. It uses Storage's files in place of `storage.records`,
which shows a change before it's stored, when Keep has to know that it was. The offer of Try again and
Cancel isn't a toast, since a toast has one button and can be dismissed.
