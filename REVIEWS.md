# Reviews

## 2027-01-08, of 7b8b465

I drove the built page in Chromium, with its real workers, by mouse, touch and keys. Places are in millimeters from the loaf's center, with y toward the baker.

- **Bakes.** I baked 168 random designs of lines, arcs, spirals, waves and zigzags, with repeats, on both shapes and from the smallest size to the largest. None panicked, ended past the strain limit, or had a stencil number that wasn't whole on a sheet. The slowest bake that I saw took 6 s, on a 30 cm round that burst.
- **Flipping.** For 28 of those designs, a flipped proof matched a bake from the dough at minute 40, in the panel's words and the canvas's bytes. Over 60 hurried clicks, no frame had one proof's verdict or strain under another's button.
- **Also tried.** Drags that leave the loaf or the canvas, a size that's typed but not entered, a slider pushed past 240 cuts, a change in a second tab during a bake, a tab that's frozen or returned to by Back, nearly full storage, and screens 320 and 390 pixels wide. In a scratch copy, the compiler refused each of four ways that I gave the oven to save a design.

### Bugs, worst first

**1. With storage nearly full, Redo loses the design that the page has just refused to replace.**

- Input: on fresh dough, cut from (-60, y) to (60, y) for y = -40, 0 and 40. Fill the site's localStorage under another key, leaving 300 characters free. Click Cross, which is rightly refused: "This browser has no room to keep your design, so it stays on the board." Click Redo, and reload.
- Right answer: the three cuts are still on the board, or can be brought back. README.md says that if there's room for a classic but not for your design beside it, "yours stays on the board".
- What it did: the refusal turned Redo on, and Redo saved Cross over the only stored copy. The page showed just the notices that were already up, which were that one and "couldn't be saved". After the reload, the board had Cross's 46 cuts, and there was no "Bring back my design".

**2. While a leaf or a wheat ear is lit, changing the size can change the proof, or lose the next click.**

- Input: on a first visit, in a window of 1280 × 900, tap the stem at (2, 70) to light Cuts 2–18. Click the Diameter field's up arrow twice, without moving the mouse.
- Right answer: a 22 cm round at Just right. README.md says that a size changes nothing else in the design.
- What it did: the field jumped up by a row after the first click, and the second landed on Short. The guide read "21 × 21 cm · Proof: Short", and that was saved.
- Also: light the same cuts, type 24 in Diameter without pressing Enter, and click Long. The size is taken, but the proof stays at Just right. With a lit leaf, Oval is lost in the same way, and so is a tap on a phone. With a plain line lit, or nothing, the click works.

**3. The same loaf bursts as a Round, and holds as an Oval.**

- Input: on fresh dough, cut from (-80, 0) to (80, 0), 8 mm deep and upright, choose Short, and bake it as a round of 20 cm. Then choose Oval, with a length and a width of 20, and bake again.
- Right answer: the same bake. The guide gives both as 20 × 20 cm with the very same cut, and README.md says that the rise follows the loaf's area and length.
- What it did: the round gave "The crust burst" at minute 16, and the oval gave "It held, but only just", at 96%. Ovals of 21 to 23 × 20 cm held too. At Just right, the cut is 30.2 mm wide on the round, and 28.1 mm on the oval.

**4. On a phone, the table cuts off the main cut's width.** This one is only cosmetic.

- Input: on a touch screen 390 pixels wide, bake Harvest to minute 40.
- Right answer: cut 1's Widest reads "27.3 mm", as the narrower cuts' figures are whole.
- What it did: it read "27.3 …".

### For the owner to decide

These follow README.md, or it leaves them open, but each could mislead a baker.

- **A retrace that's 2 mm off reads as two much narrower cuts.** The slash above is 30.2 mm wide at Just right, with a strain of 83%. A second pass 1 mm off gives 30.1 and 0.0 mm, at 82%. One that's 2 mm off gives 17.4 and 16.8 mm, at 72%. A hand can't tell those apart.
- **The guide gives a tilted blade's direction only for the middle of a cut, and doesn't say so.** A ring drawn clockwise from 12:00, with its ear on the left, says "tip toward you". That's right at 6:00. At the start the tip should point away, so a baker who begins as told raises the ear on the wrong side.
- **A short cut far from the center can have the same place for both ends.** One from (80, -9) to (80, 9) reads "Line, 1.8 cm", "From 3:00 (8.1 cm out) to 3:00 (8.1 cm out)". Only the diagram or the stencil shows which way it runs.
