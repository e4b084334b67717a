# Reviews

## 2027-01-09, at 9c8cbe1

Places are in km from the map's top left corner. Times are for `stet build`'s site in headless
Chromium, at 1280 by 800.

I tried circles, spirals, hooks, strokes that leave the map, a zigzag, 275 lakes, a map that's all
rock, 16 odd names, touch, a file that's cut short, two tabs going for the shelf's last place, and
interrupting the remembered map. At 14 points in a random session of drawing, painting, sliding and
Undo, a second browser opened the saved file to the same file and poster, byte for byte. Below the
page, I played 139 odd borders through kept rock to 2000, and checked the river's rules, the labels'
years, the names' sides and the stranded area. I found one bug, and no wrong answer or panic.

### Bug: naming the countries freezes the page for minutes, on a map that was carved as it played

**Input.**

1. Draw a border from (3, 30) to (97, 30), and slide to 1400.
2. Cover the whole map with the largest Rock brush, and draw the same border again. It plays.
3. At the Steady pace, take the Eraser at 3 km. Rub to and fro across the south, along y = 34, 39,
   44, 49 and 54, at 6 seconds a row, so that it lasts until 2000.
4. Type "Republic of Valdoria" in Left bank and "Kingdom of Ostmere" in Right bank, at five letters
   a second.

**The right answer.** The names keep up with the typing, which takes 8 seconds. They do on the same
rock if step 3 is left out, where a letter takes 0.07 seconds. README.md warns of no such wait.

**What it did.** Each letter froze the page for 4 seconds, and the two names took **159 seconds.**
Zoom in and Save poster each froze it for 5 seconds. It's no better after saving and opening the map.

It doesn't take a whole map of rock. On a bare map with that border, I shaded the north with the
3 km brush as it played, and went on into the south, for 27 seconds in all. "Kingdom of Ostmere"
then took 25 seconds.

### For the owner to decide

README.md allows each of these, but each could hurt someone. The worst is first.

1. **Opening a map while the remembered one is on its way loses the remembered one for good.** Have
   a finished map remembered, reload, and open a file or a map from My maps before it arrives. Undo
   then brings back the opening map, and so does a reload. Nothing warns of that, and "How it works"
   says that "Undo returns to the map that you had". The wait was about 5 seconds for the map above,
   and 18 for one with 275 lakes.
2. **So does any change in that time, if you leave before it arrives.** Reload, untick Old channels
   on the faded stand-in, and reload again a second or two later. The browser doesn't ask, and the
   remembered map is gone.
3. **A slip at the end of a stroke can send the border through rock that it never went near.** Paint
   a range from (96, 3) to (96, 22). Draw from (3, 30) to (97, 30), and slip back 13 pixels to
   (95.5, 30). The border turns north for 30 km and splits the range from end to end, though the
   east edge is under 5 km away. Undo mends it. In the same way, a stroke that leaves the map at the
   top and comes back on the right is joined by a straight line across the map.
4. **One dab in the past drops all the rock of later years.** Paint a range in 1700, slide to 1690,
   dab a far corner and play on. The range doesn't return, except by Undo.
5. **Rock doesn't always hold a stretch in the river,** which SPEC.md could be read to promise. Dab
   (64, 35.5) on the opening map in 1660, and in 1716 that stretch is cut off as a lake.
6. **A name that has shrunk stays small, however much land is freed.** After step 3 above, OSTMERE is
   tiny and on its side by the frame, in a country that's nearly all open land.
