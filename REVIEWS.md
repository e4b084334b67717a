# Reviews

## 2027-01-09, at 9c8cbe1

Places are in km from the map's top left corner. Times are for `stet build`'s site in headless
Chromium, at 1280 by 800.

I tried circles, spirals, hooks, strokes that leave the map, a zigzag, 275 lakes, a map that's all
rock, 16 odd names, touch, a file that's cut short, two tabs going for the shelf's last place, and
interrupting the remembered map. At 14 points in a random session of drawing, painting, sliding and
Undo, a second browser opened the saved file to the same file and poster, byte for byte. Below the
page, I played 139 odd borders through kept rock to 2000, and checked the river's rules, the labels'
years, the names' sides and the stranded area. I found one bug, and no wrong answer or panic.

### Bug: naming the countries freezes the page for minutes, on a map that was carved as it played

**Input.**

1. Draw a border from (3, 30) to (97, 30), and slide to 1400.
2. Cover the whole map with the largest Rock brush, and draw the same border again. It plays.
3. At the Steady pace, take the Eraser at 3 km. Rub to and fro across the south, along y = 34, 39,
   44, 49 and 54, at 6 seconds a row, so that it lasts until 2000.
4. Type "Republic of Valdoria" in Left bank and "Kingdom of Ostmere" in Right bank, at five letters
   a second.

**The right answer.** The names keep up with the typing, which takes 8 seconds. They do on the same
rock if step 3 is left out, where a letter takes 0.07 seconds. README.md warns of no such wait.

**What it did.** Each letter froze the page for 4 seconds, and the two names took **159 seconds.**
Zoom in and Save poster each froze it for 5 seconds. It's no better after saving and opening the map.

It doesn't take a whole map of rock. On a bare map with that border, I shaded the north with the
3 km brush as it played, and went on into the south, for 27 seconds in all. "Kingdom of Ostmere"
then took 25 seconds.

### For the owner to decide

README.md allows each of these, but each could hurt someone. The worst is first.

1. **Opening a map while the remembered one is on its way loses the remembered one for good.** Have
   a finished map remembered, reload, and open a file or a map from My maps before it arrives. Undo
   then brings back the opening map, and so does a reload. Nothing warns of that, and "How it works"
   says that "Undo returns to the map that you had". The wait was about 5 seconds for the map above,
   and 18 for one with 275 lakes.
2. **So does any change in that time, if you leave before it arrives.** Reload, untick Old channels
   on the faded stand-in, and reload again a second or two later. The browser doesn't ask, and the
   remembered map is gone.
3. **A slip at the end of a stroke can send the border through rock that it never went near.** Paint
   a range from (96, 3) to (96, 22). Draw from (3, 30) to (97, 30), and slip back 13 pixels to
   (95.5, 30). The border turns north for 30 km and splits the range from end to end, though the
   east edge is under 5 km away. Undo mends it. In the same way, a stroke that leaves the map at the
   top and comes back on the right is joined by a straight line across the map.
4. **One dab in the past drops all the rock of later years.** Paint a range in 1700, slide to 1690,
   dab a far corner and play on. The range doesn't return, except by Undo.
5. **Rock doesn't always hold a stretch in the river,** which SPEC.md could be read to promise. Dab
   (64, 35.5) on the opening map in 1660, and in 1716 that stretch is cut off as a lake.
6. **A name that has shrunk stays small, however much land is freed.** After step 3 above, OSTMERE is
   tiny and on its side by the frame, in a country that's nearly all open land.

## 2027-01-09, a second look, at 66c1ec1

The places and the browser are as above. I looked where that review didn't, and found one more bug.

These all behaved:

- Storage that's full, switched off or cleared while the page is open. Restarting the browser. Going
  Back to a tab, or waking a frozen one, after another tab has changed the remembered map.
- Opening a map while the connection is down, and again when it's back. Dropping a folder or a
  picture, and dropping a map on an open dialog.
- Keys in a dialog, an input method that overruns a name's 24 characters, control characters in a
  name, scribbles of 900 points, and countries that are 2 to 4 km wide.
- 750 random steps of drawing, painting, naming, opening and Undo. At 385 points the canvas on the
  screen matched one that was drawn afresh. For 246 strokes of rock or the eraser, Undo and Redo
  gave back the same file and the same canvas.
- Below the page, 157 random borders that were played to 2000 as rock was painted and erased. I
  checked that labels miss the river and leave the lakes in view, and that names take open land,
  stay put and don't depend on how a year was reached.

### Bug: after the browser's graphics restart, the poster is blank and then wrong

**Input.** A browser takes away a page's canvases and gives back empty ones when its graphics
restart, as they may after a driver's reset or when memory is short. To bring that about:

1. Start Chromium with its canvases on the GPU. Headless, I used `--enable-gpu --ignore-gpu-blocklist
   --enable-gpu-rasterization --use-angle=swiftshader --enable-unsafe-swiftshader`.
2. On the opening map, paused in 1660, paint rock from (10, 10) to (40, 10).
3. Send DevTools' command `Browser.crashGpuProcess`, and wait ten seconds. The page goes on running.
4. Press Keep. Dab rock at (50, 50), and press Keep again.

**The right answer.** The poster comes back as it was, or at the latest with the dab. SPEC.md says
that the river never enters rock and that each era's channel remains. README.md says that a year
looks the same however you got to it, and that the saved poster matches the page.

**What it did.** The poster vanished, with no message. From the dab onward it was drawn wrong:

- **The river ran through the rock,** near (35, 11). The dab showed some 230 pixels from the
  pointer, across the frame.
- The old channels and the countries' colors were gone, and the poster's east side and key were cut
  off. On a screen of double density it shrank into the top left third of its place instead.
- The first Keep stored a black picture, and the second a wrong one. Both said "Kept in My maps".

Play, Undo and Surprise me didn't mend it, but Zoom in did. The map itself was unharmed, and Save map
and Save poster gave the same files as before.

### For the owner to decide

The worst is first.

1. **A bad connection can cost the remembered map.** Reload, with the request for
   assets/worker-jobs-….js failing. For ten seconds a message says to check the connection and try
   again, and then the opening map is left with no sign of trouble. Untick Old channels once the
   connection is back, and the remembered map is gone for good, though a reload would have opened
   it. This is another way to the loss in the last review's first two items, and needs no haste.
2. **A name's patch can cut the river in two on the poster,** where SPEC.md asks for one unbroken
   line. Name the right bank "Kingdom of Ostmere", draw through (48, 58), (48, 4), (52, 4) and
   (52, 58), and play to 2000. The patch hid the channel's whole width in at least three of seven
   tries. README.md allows a name on water.
3. **Undo can hold over a gigabyte.** A map that was painted for 30 seconds as it played takes 73 MB
   once it's opened, and a plain one takes 16. After I opened that file 20 times, the tab held
   1.5 GB. Nothing failed here, and I didn't try a phone.
