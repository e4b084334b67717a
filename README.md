# Let the Line Meander

Draw a border between two imaginary countries, and it becomes a river. Over 600 springs its bends
swell and creep downstream, necks break through, and loops are left as lakes. What builds up is a
survey poster, with each era's channel in its own color, each lake's year, and the scraps of land
that are stranded on the wrong side of the border.

It's written in Stet, whose pages are experimental. It has only been tried in Chromium.

    stet run --watch    # serves it at http://127.0.0.1:8080
    stet test           # needs Node 22.15 or later, and Chromium
    stet prove

## Using it

- **Border.** Drag across the map, or press Surprise me. The line is carried on to the map's edges,
  and flows the way that it was drawn. A loop that's drawn shut is a lake from the start.
- **Rock** and **Eraser.** Rock in the river's way turns it. Rock that's painted across it lands on
  both banks and holds that stretch still, though a cutoff elsewhere can still bypass it.
- **The slider** goes back to any year, and so does a lake's button. Changing the rock in the past
  starts history over from there.
- **Undo** takes back a border or a stroke of rock, and returns to the year in which it was made.
- **Look** pans and zooms. Name the river and the countries, and **Save poster** downloads a PNG.
  Nothing is kept after a reload.

## The rules

The river is a list of points in whole meters, on a map of 100 by 60 km, and its channel is 900 m
wide. flow.stet proposes where each point should go, and only river.stet can move one.

**Proved,** for any proposal and any painting:

- **The river is one unbroken line between its two ends.** Each point is less than a channel's width
  from the next, and the ends are the same in every year.
- **It never enters rock.** Every point keeps its distance from every stone, and that's enough for
  the whole channel between the points, out to both banks. Painting rock never moves the river.
- **A loop is cut off only when its neck is narrower than the channel.** A neck is measured from
  midstream to midstream. Nothing else in a spring can lose a loop: a point moves at most 200 m, and
  one that's dropped for being crowded is still within a channel's width of the river.
- **Every cutoff makes exactly one lake,** which is that very loop, and has that year. There's no
  lake without a cutoff, and later springs don't change a lake's record.
- **Each lake gets exactly one label,** which has its year and is anchored on it.

**Only tested:**

- That the river moves at all: bends grow outward and creep downstream, and rock on both banks holds
  a stretch still.
- That every neck which is narrow enough is found, and that the river doesn't cross itself.
- Turning a stroke into a border, and keeping labels apart.
- The stranded land and its figures, which leave out scraps of under 1 km².
- The controls and the drawing. Page tests read the panel's figures and the canvas's colors. They
  can't read lettering on the canvas, so the poster's words were checked by eye.

The drawing takes two liberties. A lake's ends silt up over its first years, and the outline of rock
is smoothed.

## The code

It's all in site/src.

| | |
|-|-|
| The rules | point, rock, river, survey, labels |
| The geography | flow, stroke, banks, stranded, heartland, era, sample |
| The drawing | poster/ |
| The state | session, hand, commands, look, saving |
| The views | app, map, overlay, toolbox, timeline, findings, dressing, help |

The page uses Stet's look, icons, dialog, toasts, tooltips, shortcuts, undo and zoomable. It leaves
out extra/data_table, since the lakes are one row of years and the stranded land is two figures.
