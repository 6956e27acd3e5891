# Reviews

## 2027-01-08, of 7b8b465

I drove the built page in Chromium, with its real workers, by mouse, touch and keys. Places are in millimeters from the loaf's center, with y toward the baker.

- **Bakes.** I baked 168 random designs of lines, arcs, spirals, waves and zigzags, with repeats, on both shapes and from the smallest size to the largest. None panicked, ended past the strain limit, or had a stencil number that wasn't whole on a sheet. The slowest bake that I saw took 6 s, on a 30 cm round that burst.
- **Flipping.** For 28 of those designs, a flipped proof matched a bake from the dough at minute 40, in the panel's words and the canvas's bytes. Over 60 hurried clicks, no frame had one proof's verdict or strain under another's button.
- **Also tried.** Drags that leave the loaf or the canvas, a size that's typed but not entered, a slider pushed past 240 cuts, a change in a second tab during a bake, a tab that's frozen or returned to by Back, nearly full storage, and screens 320 and 390 pixels wide. In a scratch copy, the compiler refused each of four ways that I gave the oven to save a design.

### Bugs, worst first

**1. With storage nearly full, Redo loses the design that the page has just refused to replace.**

- Input: on fresh dough, cut from (-60, y) to (60, y) for y = -40, 0 and 40. Fill the site's localStorage under another key, leaving 300 characters free. Click Cross, which is rightly refused: "This browser has no room to keep your design, so it stays on the board." Click Redo, and reload.
- Right answer: the three cuts are still on the board, or can be brought back. README.md says that if there's room for a classic but not for your design beside it, "yours stays on the board".
- What it did: the refusal turned Redo on, and Redo saved Cross over the only stored copy. The page showed just the notices that were already up, which were that one and "couldn't be saved". After the reload, the board had Cross's 46 cuts, and there was no "Bring back my design".

**2. While a leaf or a wheat ear is lit, changing the size can change the proof, or lose the next click.**

- Input: on a first visit, in a window of 1280 × 900, tap the stem at (2, 70) to light Cuts 2–18. Click the Diameter field's up arrow twice, without moving the mouse.
- Right answer: a 22 cm round at Just right. README.md says that a size changes nothing else in the design.
- What it did: the field jumped up by a row after the first click, and the second landed on Short. The guide read "21 × 21 cm · Proof: Short", and that was saved.
- Also: light the same cuts, type 24 in Diameter without pressing Enter, and click Long. The size is taken, but the proof stays at Just right. With a lit leaf, Oval is lost in the same way, and so is a tap on a phone. With a plain line lit, or nothing, the click works.

**3. The same loaf bursts as a Round, and holds as an Oval.**

- Input: on fresh dough, cut from (-80, 0) to (80, 0), 8 mm deep and upright, choose Short, and bake it as a round of 20 cm. Then choose Oval, with a length and a width of 20, and bake again.
- Right answer: the same bake. The guide gives both as 20 × 20 cm with the very same cut, and README.md says that the rise follows the loaf's area and length.
- What it did: the round gave "The crust burst" at minute 16, and the oval gave "It held, but only just", at 96%. Ovals of 21 to 23 × 20 cm held too. At Just right, the cut is 30.2 mm wide on the round, and 28.1 mm on the oval.

**4. On a phone, the table cuts off the main cut's width.** This one is only cosmetic.

- Input: on a touch screen 390 pixels wide, bake Harvest to minute 40.
- Right answer: cut 1's Widest reads "27.3 mm", as the narrower cuts' figures are whole.
- What it did: it read "27.3 …".

### For the owner to decide

These follow README.md, or it leaves them open, but each could mislead a baker.

- **A retrace that's 2 mm off reads as two much narrower cuts.** The slash above is 30.2 mm wide at Just right, with a strain of 83%. A second pass 1 mm off gives 30.1 and 0.0 mm, at 82%. One that's 2 mm off gives 17.4 and 16.8 mm, at 72%. A hand can't tell those apart.
- **The guide gives a tilted blade's direction only for the middle of a cut, and doesn't say so.** A ring drawn clockwise from 12:00, with its ear on the left, says "tip toward you". That's right at 6:00. At the start the tip should point away, so a baker who begins as told raises the ear on the wrong side.
- **A short cut far from the center can have the same place for both ends.** One from (80, -9) to (80, 9) reads "Line, 1.8 cm", "From 3:00 (8.1 cm out) to 3:00 (8.1 cm out)". Only the diagram or the stencil shows which way it runs.

## 2027-01-08, of 53ee74d

This is a second look at the same code, in places that the review above didn't try. I drove the built page in Chromium, with phones emulated. Places are as above. I didn't try that review's bugs again, and nothing has mended them.

- **One thing changed at a time.** I made about 150 bakes that varied a cut's depth, length or direction, the gap or angle between two cuts, their order, or the loaf's size. Order gave bug 2. No cut got more than 1% narrower on a bigger loaf.
- **Large designs.** A spiral of 2 m as eight leaves baked in 3 s. The diagram and the stencil each took under a second for 240 cuts from one spot, and a table of 241 rows scrolled to its end.
- **Two tabs.** About 3,700 random clicks, drags and keys gave no panic, and the two guides agreed at each check. Once, storage changed while a tab was baking, perhaps by the other tab's save arriving late. I then logged each tab's saves for 2,400 of those steps. It didn't recur, and no tab saved from its oven.
- **Also tried, with no fault found.** Odd entries for a size, damaged stored designs, blocked storage, no workers, losing the network after loading, serving from a folder, printing to PDF in dark mode, dragging with text selected, and the shortcuts after the focused button has gone.

### Bugs, worst first

**1. A classic whose cuts are unchanged can count as your own, and erase the design that was kept.**

- Input: on fresh dough, cut from (-60, y) to (60, y) for y = -40, 0 and 40. Click Cross, which keeps those three cuts. Tap (0, 60) to light cut 1, tilt Angle, click "The right", and put Angle back to 90°. Click Laurel, and then "Bring back my design".
- Right answer: the three cuts. README.md says that a design isn't your own if its cuts are "exactly a classic's". These are: the guide and the bake's figures match Cross's word for word, and neither "Ear on" button is pressed. The three cuts do come back if Angle alone is moved and put back.
- What it did: it brought back Cross's 46 cuts, with no warning. The three cuts were nowhere in storage, so a reload lost them for good.
- Also: the same happens if you make cut 1 a Leaf, move Veins, and go back to Line at 10 mm.

**2. Of two like cuts that cross, the table calls whichever was drawn first much the wider.**

- Input: on a fresh round of 20 cm at Just right, with the starting blade of 10 mm upright, cut from (-80, -20) to (80, 20), and then from (-80, 20) to (80, -20). Bake to minute 40. Start again, and make the same two cuts in the other order.
- Right answer: about the same width for both, in either order. They're mirror images, and their arms are painted alike. Which line blooms wider is what SPEC.md says the page is for. README.md favors the first pass only for a second pass through a cut, and these cross at 28°, with their ends 4 cm apart.
- What it did: the first order gave 28.5 and 17.7 mm. The other gave 28.6 and 18.7 mm, so the narrow cut had become the wide one. The strain was 54% both times.
- Also: with ends at y = ±10, it's 30.6 and 17.5 mm. With ±30, it's 24.4 and 18.4 mm. Even at right angles, the first leads by about 1.5 mm.

**3. On a small phone held sideways, you can hardly scroll to any control, and trying cuts the loaf.**

- Input: open the page on a touch screen of 667 × 375, and swipe up to reach "Bake it", which is 711 pixels down.
- Right answer: the board fits on the screen, or there's room beside it to scroll by. At 844 × 390 there is such room.
- What it did: the board was 640 × 533, with no control in view. Four swipes up the middle scrolled nothing, and added four cuts to the saved design, with Undo out of reach too. A swipe on the title moved the page by 44 pixels at most. With the page scrolled 150 pixels down, only a swipe within about 3 pixels of the screen's side moved it. A screen of 640 × 360 sticks too. Turning the phone upright is the way out.

### For the owner to decide

These follow README.md, or it leaves them open.

- **On a phone, a tap that slips by 4 pixels makes a cut.** At 390 pixels wide, that's 5 mm of a 30 cm round. A tap on a cut that slipped 3 pixels lit it. One that slipped 4 added "Line, 0.5 cm · 10 mm deep", which is hard to see there. By README.md's rule, that would also make a classic your own work, to be kept in place of your real design.
- **A second pass can take an ear away, or fail to raise one.** From (-80, 0) to (80, 0), a cut of 12 mm at 30° has a 10 mm ear. Go over it upright at 11 mm, and both rows say "none". An upright 8 mm and then 9 mm at 30° gives no ear, but the other order gives one of 8 mm.
- **Copies on an oval aren't the same size or shape.** On one of 36 × 10 cm, a leaf along its length with four copies has stems of 11.7, 3.3, 11.7 and 3.3 cm. The two short leaves are stretched sideways into the others. README.md calls them only "copies around the loaf".
