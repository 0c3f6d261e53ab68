# Reviews

## 2027-01-09, at fc32fe4
Places are in millimeters from the middle of the light box, across and then down.

**What I tried.** Through a caller that isn't committed: 240 random sessions of 70 deeds, with offcuts, laying out, taking back and pressing again, and then handing over to the apprentice. Also 1,600 sheets slashed 14 times each, 1,000 with their leftover scores and slivers pressed, 600 panes cut by their hints in assorted glass, 1,500 straight lines in two to five strokes, and 1,000 arcs in two. In Chromium: a mouse and a finger, keys and drags that meet a dialog, Hint on a sheet with 100 scores (under 3 s), and 20 window sizes. Nothing panicked, no slashed pieces overlapped, and a break that was taken back always came again the same.

### Bugs, worst first
**1. Two strokes along one safe curve don't count as one, so the crack leaves the score between them.**
- *Input:* choose Sky cathedral, which is "safe on curves down to a radius of 34 mm". Take the U that follows a circle of radius 40 about (0, -40) for 60 degrees on each side of (0, 0), and then runs straight on past the top edge. Trace it from left to right in two strokes, moving half a millimeter at a time. Lift at (-0.5, 0), and come down again at (0.5, 0). Press hard at (-38, -25).
- *Right:* a clean break along the U. The strokes are 1 mm apart, the hand's heading differs by under 2 degrees, and the bend is 14 degrees a centimeter where the glass allows 17. SPEC.md lets a crack leave only at a bend that's too sharp, and README.md says that such strokes count as one, in whichever direction they're drawn.
- *Seen,* in Chromium too: "Now press beside the score", with no warning of a bend, and then "The score ended before the edge, so the crack chose its own way." The same U breaks cleanly in one stroke, or if both strokes are drawn away from the middle.
- It also happens with no gap at all, at radius 36, or at 38 if both are drawn toward the middle. Drawn that way with a gap of 1.8 mm, it happens at radius 45, and in ruby at 48.

**2. On a phone that's 320 pixels wide, Help is off the screen.**
- *Input:* open the page at 320 by 568.
- *Right:* every button is in view, as it is at 360. Help has no key, and only it explains Take back's arrow.
- *Seen:* Help lies from x = 316 to 342, and the page doesn't scroll. Over half of the Ivory opal swatch is cut off, and so is the end of a line of advice.

**3. An offcut with a stalled crack is glazed while the page tells her to finish the crack.**
- *Input:* on the first sheet, break from (-120, 41) to (120, 41), from (-120, -39) to (120, -39), from (-53, -90) to (-72, 90), and from (53, -90) to (72, 90). Score from (-120, 0) to (120, 0), and give the lightest tap at (0, 3), so that the crack stalls. Touch the amber pane at the bottom of the Tulip, and then the offcut of 100 cm².
- *Right:* it waits for her press, as the page says. README.md has it that an offcut "breaks just as if it had never left, so a crack that was open in it still is". If a cracked piece may be accepted, then the page shouldn't ask for a press.
- *Seen:* "There's a crack open in this offcut. Press again to finish it first." Within two seconds, and with no press, it's "Into the window it goes: a fair fit", and the crack is gone.

### For the owner to decide
README.md or a claim allows each of these, but they could hurt a user.
- **After Take back, doing just what Hint says often spoils the piece again.** Her old score lies beside the hint's line, and a press in the ring opens that instead. Choose the cobalt pane to the right of the Tulip's stem, trace its first hint with a wobble of 2 mm, and press hard, so that it's spoiled. Press z and then h, trace the beads exactly, and press 3 mm to the left of the ring's middle: it's spoiled again. That happened in 21 of 66 such tries on assorted panes, each pressed at a random place in the ring. Should the hint warn her, or find another way?
- **Watch can cost her a half-cut piece, with no question.** Press p for the violet pane, follow one hint, and press Watch. The apprentice spoils the piece within 6 seconds, and has taken a new sheet within 12, after which Take back can't help. Should she be rash only on a sheet of her own?
- **A second stroke can make a safe curve run away.** In ruby, which is safe down to 48 mm, the U above holds in one stroke at radius 48 to 52. In two strokes from left to right that meet exactly, it runs away. She is warned of the bend first.
- **Any press drives a stalled crack, even one across a gap.** Break at x = 45, score from (-120, 63) to (49, 63), and tap at (-90, 60). A press on the other piece, at (90, -50), then breaks the first. A stray click on the wall drives a crack too.
- **Take back can end with a piece in the window.** On the amber pane, cut its shape 20 mm to the right of the pattern. Slide the pattern onto it, and press z while still laying out. The button is enabled, but nothing is taken back, and the piece is glazed. The ticket says both that z ends laying out first, and that taking back never changes a window.
- **Nothing is saved,** so a reload loses every window and the shelf.

## 2027-01-09, a second review, at 86c7a79
The code is the same as in the review above, and so is the way that places are given. I didn't try its findings again.

**What I tried.** In Chromium, driven in real time: a finger that meets the question or slips as it presses, phones on their side, Caps Lock, AZERTY and number-pad digits, a second mouse button, a drag that ends over a button, and 300 short strokes on one sheet (about 0.1 s each). Through a caller that isn't committed: 5,600 breaks along curved and wavy scores, every pane's hints traced to whole pixels at three scales and with a wobble of up to 1 mm, and a search through 48,000 freehand scores and pattern places for a way to take a deep hollow in one break. Nothing panicked, no crack died, and each piece's triangles added up to its area. The search's best was 7 mm out, where 4.5 is allowed. Fingers were emulated, so no real phone was tried.

### Bugs, worst first
**1. On a small phone on its side, the tap that raises "Put this glass away?" also answers yes.**
- *Input:* a touch screen of 667 by 375 pixels. Take the cutter, and break at x = 84, so that the sheet is half-cut. Tap the Tulip's bottom left pane once, for 0.1 s, at the pixel (505, 228).
- *Right:* the question stays until she answers it. README.md says that half-cut glass leaves the bench only when she says so.
- *Seen:* the question opens under her finger, and lifting that clicks "Put it away". It shows for about a tenth of a second. Sheet 2 is then on the bench, and her two pieces are on the shelf.
- Taps of 0.05 and 0.25 s do the same. So does a tap at (548, 220) on a screen of 740 by 360, or at (430, 197) on one of 568 by 320. On the upright phones that I measured, the button is clear of the window.

**2. While a hint shows, the page calls a score that's too sharp "a gentle line", and tells her to press it firmly.**
- *Input:* a touch screen of 390 by 844. On a new page, take the cutter, press Next window twice, and press Hint for Moonrise's opal crescent. Trace the beads from the bottom left, to the nearest whole pixel. Hold in the ring, at (11, -2), for 1.3 s.
- *Right:* doing just what a hint says cuts the pane. Or, since her score has come out too sharp, she's warned as she is with no hint: "Where it's yellow, the score bends more than this glass allows. Light taps may coax the crack around". README.md warns only that a less exact hand can lose a *tight* hint.
- *Seen:* "Now break it. It's a gentle line, so press it firmly, in the ring." The crack runs away, and the piece is spoiled. The yellow is hard to see, on opal and among the beads. Taken back and tapped lightly, the same score breaks cleanly.
- Of 100 ways that the pixels could lie, that trace spoiled the piece in 63 at a phone's scale, in 19 at 800 by 600, and in 3 at 1280 by 720. Light taps would have saved at least nine in ten of those. Other panes' hints rarely failed so.
- Any score gets those words while a gentle hint shows, even the right angle from (-40, -90) by (-40, 0) to (-120, 0) on the first sheet.

**3. With three strokes, it can matter which one is pressed.**
- *Input:* on the first sheet, score from (-120, 60) to (-20, 60), and on from there to (0, 60). Then score from (-30, 57) to (120, 72), which passes through that end at 6 degrees. Press hard at (50, 63).
- *Right:* a clean break along all three. README.md says that it doesn't matter which is pressed, and that a stroke which overshoots a join is left there if the other leads farther. The first two count as one, and lead to the edge.
- *Seen:* "The score ended before the edge, so the crack chose its own way." A press at (-70, 58) gives a clean break. So does either press if the first two are drawn as one stroke.

**4. On a phone on its side, advice is printed over the light box, and some can't be read.**
- *Input:* at 667 by 375, score the right angle from bug 2, with no hint showing.
- *Right:* the words lie on the dark table, as they do at 390 by 844.
- *Seen:* the headline is pale on the lit paper, and "Light taps may coax the crack around" all but vanishes into the paper's edge and the frame. Even "A clean break." lies on that edge.

### For the owner to decide
README.md allows each of these, or doesn't say, but they could hurt a user.
- **One press too many puts a runaway beyond Take back.** In the ticket's case 2, press 0 once more after the glass has parted. That opens what's left of her score, chips off 0.2 cm², and gives the same words as before. Then z says "The break is taken back.", but mends only the chip, and the sheet stays spoiled. In ruby, it was so for all 26 bends of the ruler from 14 to 39. Should a chip use up her one step back?
- **A thumb that slips by 8 pixels scratches the glass, and the next press opens the scratch.** At 390 by 844, score at x = 84. Hold at (78, 0), and drift 8 pixels left in a second. The page says "Now press beside the score." Press there again, and the crack runs across the pattern and spoils it. Take back keeps the scratch. A drift of 4 pixels is still a press.
- **Watch can scrap a pane that she has finished.** Cut the first pane, touch it in the window, and press Watch. About 19 seconds later the apprentice's piece has replaced hers, with no question and no way back.
- **Hint may tell her to give up a piece that's all but done.** With the wobble above, 3 of 222 panes ended at "The apprentice sees no safe cut here. Try a new sheet, or a kinder glass.", standing only 4.6 to 6.2 mm proud. Each would have been accepted after one step of the pattern across, down or both, which the page doesn't suggest.
