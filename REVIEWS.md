# Reviews

## 2027-01-09, at fc32fe4
Places are in millimeters from the middle of the light box, across and then down.

**What I tried.** Through a caller that isn't committed: 240 random sessions of 70 deeds, with offcuts, laying out, taking back and pressing again, and then handing over to the apprentice. Also 1,600 sheets slashed 14 times each, 1,000 with their leftover scores and slivers pressed, 600 panes cut by their hints in assorted glass, 1,500 straight lines in two to five strokes, and 1,000 arcs in two. In Chromium: a mouse and a finger, keys and drags that meet a dialog, Hint on a sheet with 100 scores (under 3 s), and 20 window sizes. Nothing panicked, no slashed pieces overlapped, and a break that was taken back always came again the same.

### Bugs, worst first
**1. Two strokes along one safe curve don't count as one, so the crack leaves the score between them.**
- *Input:* choose Sky cathedral, which is "safe on curves down to a radius of 34 mm". Take the U that follows a circle of radius 40 about (0, -40) for 60 degrees on each side of (0, 0), and then runs straight on past the top edge. Trace it from left to right in two strokes, moving half a millimeter at a time. Lift at (-0.5, 0), and come down again at (0.5, 0). Press hard at (-38, -25).
- *Right:* a clean break along the U. The strokes are 1 mm apart, the hand's heading differs by under 2 degrees, and the bend is 14 degrees a centimeter where the glass allows 17. SPEC.md lets a crack leave only at a bend that's too sharp, and README.md says that such strokes count as one, in whichever direction they're drawn.
- *Seen,* in Chromium too: "Now press beside the score", with no warning of a bend, and then "The score ended before the edge, so the crack chose its own way." The same U breaks cleanly in one stroke, or if both strokes are drawn away from the middle.
- It also happens with no gap at all, at radius 36, or at 38 if both are drawn toward the middle. Drawn that way with a gap of 1.8 mm, it happens at radius 45, and in ruby at 48.

**2. On a phone that's 320 pixels wide, Help is off the screen.**
- *Input:* open the page at 320 by 568.
- *Right:* every button is in view, as it is at 360. Help has no key, and only it explains Take back's arrow.
- *Seen:* Help lies from x = 316 to 342, and the page doesn't scroll. Over half of the Ivory opal swatch is cut off, and so is the end of a line of advice.

**3. An offcut with a stalled crack is glazed while the page tells her to finish the crack.**
- *Input:* on the first sheet, break from (-120, 41) to (120, 41), from (-120, -39) to (120, -39), from (-53, -90) to (-72, 90), and from (53, -90) to (72, 90). Score from (-120, 0) to (120, 0), and give the lightest tap at (0, 3), so that the crack stalls. Touch the amber pane at the bottom of the Tulip, and then the offcut of 100 cm².
- *Right:* it waits for her press, as the page says. README.md has it that an offcut "breaks just as if it had never left, so a crack that was open in it still is". If a cracked piece may be accepted, then the page shouldn't ask for a press.
- *Seen:* "There's a crack open in this offcut. Press again to finish it first." Within two seconds, and with no press, it's "Into the window it goes: a fair fit", and the crack is gone.

### For the owner to decide
README.md or a claim allows each of these, but they could hurt a user.
- **After Take back, doing just what Hint says often spoils the piece again.** Her old score lies beside the hint's line, and a press in the ring opens that instead. Choose the cobalt pane to the right of the Tulip's stem, trace its first hint with a wobble of 2 mm, and press hard, so that it's spoiled. Press z and then h, trace the beads exactly, and press 3 mm to the left of the ring's middle: it's spoiled again. That happened in 21 of 66 such tries on assorted panes, each pressed at a random place in the ring. Should the hint warn her, or find another way?
- **Watch can cost her a half-cut piece, with no question.** Press p for the violet pane, follow one hint, and press Watch. The apprentice spoils the piece within 6 seconds, and has taken a new sheet within 12, after which Take back can't help. Should she be rash only on a sheet of her own?
- **A second stroke can make a safe curve run away.** In ruby, which is safe down to 48 mm, the U above holds in one stroke at radius 48 to 52. In two strokes from left to right that meet exactly, it runs away. She is warned of the bend first.
- **Any press drives a stalled crack, even one across a gap.** Break at x = 45, score from (-120, 63) to (49, 63), and tap at (-90, 60). A press on the other piece, at (90, -50), then breaks the first. A stray click on the wall drives a crack too.
- **Take back can end with a piece in the window.** On the amber pane, cut its shape 20 mm to the right of the pattern. Slide the pattern onto it, and press z while still laying out. The button is enabled, but nothing is taken back, and the piece is glazed. The ticket says both that z ends laying out first, and that taking back never changes a window.
- **Nothing is saved,** so a reload loses every window and the shelf.
