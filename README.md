# Let the Line Meander

Draw a border between two imaginary countries, and it becomes a river. Over 600 springs its bends
swell and creep downstream, necks break through, and loops are left as lakes. What builds up is a
survey poster, with each era's channel in its own color, each lake's year, and the scraps of land
that are stranded on the wrong side of the border.

It's written in Stet, whose pages are experimental. It has only been tried in Chromium.

    stet run --watch    # serves it at http://127.0.0.1:8080
    stet test           # needs Node 22.15 or later, and Chromium
    stet prove

## Using it

- **Border.** Drag across the map, or press Surprise me. The line is carried on to the map's edges,
  and flows the way that it was drawn. A loop that's drawn shut is a lake from the start, unless it's
  so tiny that it's smoothed away with the hand's tremor.
- **Rock** and **Eraser.** Rock in the river's way turns it. Rock that's painted across it lands on
  both banks and holds that stretch still, though a cutoff elsewhere can still bypass it.
- **The slider** goes back to any year, and so does a lake's button. Changing the rock in the past
  starts history over from there.
- **Undo** takes back a border or a stroke of rock, and returns to the year in which it was made.
- **Look** pans and zooms. Name the river and the countries, and **Save poster** downloads a PNG.
  Nothing is kept after a reload.

## The countries' names

Each name is written once and whole, inside the frame, on its own side of the original border. It
lies on open land, clear of the river, the old channels and their pale ground, the lakes and their
labels, the hatching and the rock. It stays put until something comes closer than a kilometer
to it, and then moves, and shrinks if it has to, from at most 25 px down to 9 px. At 9 px it may
also close up its letters, wrap between its words, or turn to read up the map.

A name's place follows from the history up to the year that's shown. So a year looks the same
however you got to it, and the saved poster matches the page.

The limits:

- **If a country has no open land that's large enough, its name is written on top** of whatever is
  there, on a patch of the country's color. It covers rock, old channels or hatching in preference
  to water, and goes back to open land when a cutoff or the eraser frees some. A name that's on water
  also looks for drier ground every 25 years, so it may be that late in finding some.
- Room is measured in squares of 250 m, with a small gap round the letters, so a name can miss a
  clearing that's only a few hundred meters larger than itself. A lake's silted ends count as lake,
  and old channels and hatching count even while they're switched off.
- If the whole country is too small for the name at 9 px, a word is broken across lines. If it's too
  small even for that, as a thin slanting strip may be, the name crosses the border, though it never
  covers the other name.

## The rules

The river is a list of points in whole meters, on a map of 100 by 60 km, and its channel is 900 m
wide. flow.stet proposes where each point should go, and only river.stet can move one.

The stretch from one point to the next is a reach, and is usually 300 to 640 m long. Neighbors on
the river are always close together, so **a loop of under 10 reaches isn't cut off, however narrow
its neck, unless the river crosses itself there.**

**Proved,** for any proposal and any painting:

- **The river is one unbroken line between its two ends.** Each point is less than a channel's width
  from the next, and the ends are the same in every year.
- **It never enters rock.** Every point keeps its distance from every stone, and that's enough for
  the whole channel between the points, out to both banks. Painting rock never moves the river.
- **A loop is cut off only when its neck is narrower than the channel.** A neck is measured from
  midstream to midstream. Nothing else in a spring can lose a loop: a point moves at most 200 m, and
  one that's dropped for being crowded is still within a channel's width of the river.
- **Every cutoff makes exactly one lake,** which is that very loop, and has that year. There's no
  lake without a cutoff, and later springs don't change a lake's record.
- **Each lake gets exactly one label,** which has its year and is anchored on it.
- **When a name is placed, no room is missed.** Given a chart of what covers each square, and the
  shapes that the name may take, it goes on open land if any shape fits there. Failing that it keeps
  off the water if it can, and failing that inside its own country. It's always inside the frame,
  and it keeps last year's place and size if that's still open land.

**Only tested:**

- That the river moves at all: bends grow outward and creep downstream, and rock on both banks holds
  a stretch still.
- That every neck which is narrow enough is found, and that the river doesn't cross itself.
- Turning a stroke into a border, and keeping labels apart.
- The stranded land and its figures, which leave out scraps of under 1 km².
- The rest of what's said of the names: making the chart, measuring the letters, choosing the
  shapes, noticing the years in which a name has to be placed again, and that a year's places don't
  depend on how it was reached.
- The controls and the drawing. Page tests read the panel's figures and the canvas's colors. They
  also decode the saved poster, count the letters of the countries' names, look at what's under
  them, and compare them with the page. They can't tell one letter from another, so the poster's
  words, and names in other scripts, were checked by eye.

The drawing takes two liberties. A lake's ends silt up over its first years, and the outline of rock
is smoothed.

## The code

It's all in site/src.

| | |
|-|-|
| The rules | point, rock, river, survey, labels |
| The geography | flow, stroke, banks, stranded, era, sample |
| The names | setting, land, heartland, placing, gazetteer |
| The drawing | poster/ |
| The state | session, hand, commands, look, saving |
| The views | app, map, overlay, toolbox, timeline, findings, dressing, help |

The page uses Stet's look, icons, dialog, toasts, tooltips, shortcuts, undo and zoomable. It leaves
out extra/data_table, since the lakes are one row of years and the stranded land is two figures.
