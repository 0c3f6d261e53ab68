# The Glass Cutter's Score

This is a web page on which a beginner at stained glass can waste sheets for free. A sheet lies on a light box, over the pattern for one pane of a window. She scores it and presses beside the score, and a crack runs in slow motion. Arrows at its tips show it weighing the groove against going straight and against the nearest edge. A piece that comes near enough to its pattern goes into the sunlit window, flaws and all.

## Run it
    stet run     # serves it at http://127.0.0.1:8080, for a browser that has WebGPU
    stet test    # runs the tests, some of them in Chromium
    stet prove   # proves the claims

## Cut a first piece
An apprentice is cutting when the page opens. Press **Let me try**, and then **Hint**. Drag along the beads from edge to edge of the glass, hold in the ring for a second, and let go. Ask for more hints, and do as each one says, until the piece fits.

The keys are more exact. They slide, turn and bend a ruler, and Help lists them all. On a fresh page, press `p` seven times for the amber pane, and wait for its sheet. Then, for each row below, move the ruler, press `s` to score along it, press `0` for the hardest press at its middle, and let the crack finish.

| Move the ruler | The page then says |
|-|-|
| `→` 31 times, and `q` 3 times | A clean break. The glass still stands 58 mm proud of the pattern. |
| `←` 62 times, and `e` 6 times | A clean break. The glass still stands 37 mm proud of the pattern. |
| `→` 31 times, `e` 42 times, and `↓` 20 times | A clean break. The glass still stands 37 mm proud of the pattern. |
| `↑` 40 times | Into the window it goes: a fair fit. Here's a sheet for the next pane. |

## The rules
Below, "she" is the visitor. Whatever isn't called proved or checked is only tested, and each rule names the gaps that matter most. Every proof stops short of the page, so what a click or a key asks for, and all that's drawn or said, are only tested. So is measuring a bend, a distance, an average or an overlap, which the proofs trust. No proof rules out a panic. The tests can't hear the sounds, and the frame rate on a real GPU hasn't been measured.

### Scoring and pressing
A drag scores any glass on the bench, and the wheel lifts rather than double back. A score is yellow where it bends more than the glass allows. Holding and letting go opens the nearest score. A hard press runs far. A light tap takes bends better, but the crack stalls and needs another.

Two strokes on one piece count as one score if one ends on the glass, and the other begins or passes within 2 mm of that end and runs onward within 15 degrees, not counting what their own curves explain. It doesn't matter which was drawn first, which way, or which is pressed. Scores that only cross stay separate, and nothing joins across a gap. A stroke that overshoots a join and ends astray is left at the join, if the other leads farther.

A turn at a join is a bend like any other, and any yellow shows once the stroke is lifted. On a curve, a join is rounded off as in one stroke. A step sideways is eased out over 36 mm on each side, which adds under a degree a centimeter, but steps that add up to a curve are a bend.

**A crack leaves a score only where that bends more than the glass allows, or truly ends.** That's proved, point for point, of the opened score and the strokes that were found to carry on from it. So is that of several such strokes, the one that turns least is taken, and then the older. It's also proved that moving a score or cutting it short never changes its bends, and that it's cut short only at its piece's edge. Finding the strokes, making one line of them, and that no score is lost are only tested.

**A crack never crosses a gap.** It's proved that a press on one piece opens no new crack in another, and that a piece is divided only along a crack that ran in it. A crack is proved to be unbroken, never to cross itself, and to stay inside its piece until it stops on an edge, with a last step of at most 3 mm across or down. That it does reach the edge is only tested. One that would meet itself, as on a ring of strokes, dies and leaves the glass whole.

**The same score and pressure on the same sheet always give the same break,** if she presses in the same place. The compiler checks that the workshop gets only her commands and how much time has passed, and uses no clock or random numbers. That the frame rate and the time between cuts make no difference is only tested. Steering uses floats, and no two browsers have been compared.

### Fitting a pane
The teacher has already set two fifths of each of three windows. The visitor can touch any pane to cut it, in any of nine kinds of glass. A pane that's cut again takes the new piece.

**A piece is accepted if it stands no more than 4.5 mm proud of its pattern, and falls short by no more than 12 mm at any place and 2.5 mm on average.** In a deep hollow and at its horns, the two points of its mouth, it may fall short by only 4.5 mm, and the page says if that's why it's refused. Only shape counts, measured at each corner of the two outlines.

It's proved that those four limits judge the piece that she's cutting, as it is now, against her pane's pattern where that lies. It's also proved that clearing the bench changes no pane but hers, and that one only if the piece fits, which then goes in with its shape and scores, lying as it lay on the pattern. Choosing which part of a break to keep, finding the deep hollows, and that the bench clears itself once a piece fits are only tested.

**A deep hollow in a pane's own glass takes at least two breaks from inside it,** whatever the scores and presses, and wherever the pattern lies. Breaks from before it lay there count. A near edge on the inside of a bend helps a crack to turn, so the hollow comes out in thin bites, though a kinder glass may hold it in one go. A deep hollow turns inward by over 100 degrees, more sharply than any glass allows. The Tulip has one in each violet pane, and Moonrise has one around the doorway in its hill. Every other hollow of over 70 degrees holds as it's drawn.

That rule is only tested. It's proved just that, more than about 20 mm from any edge, no crack follows a bend of over one and a half times what its glass allows. A hollow's mouth may be nearer an edge than that.

### Laying out the pattern
The pattern starts in the middle, unturned, whenever glass is laid on the bench. **Move pattern**, or `m`, picks it up. A drag slides its middle anywhere over the light box, and a handle turns it by whole degrees. The ruler's keys do both, and those that score, press or bend do nothing meanwhile. It's never flipped or resized, and stripes show where it lacks glass. Escape puts it back, and any other command sets it down first.

**Moving the pattern changes no glass and no score.** That's proved, as is the rest of this paragraph. The pattern can't be moved while a crack is open or once the piece fits, and its middle is never set down beyond the light box. While she lays out, no drag, ruler key or Escape changes the glass. Afterward, the piece that covers most of it is the one that she's cutting, where that lies, and it alone is judged.

Working out where a moved pattern's corners are is only tested.

### Where the glass goes
**Pieces and scraps always add up to the sheet's area.** That's proved exactly, along with these. Each point of a sheet is in just one piece, and no piece is empty or reaches beyond it. A break divides one piece in two, and changes no other's shape. The page's figures for the bench, the shelf, the scraps and the windows add up to 315 cm², each within 1 cm² of the truth. They're for the whole sheet that the bench's glass came from.

Each new sheet's area is checked, and so is that each part of a break has a closed outline that never touches itself. If it hasn't, the glass stays whole. It's proved that this check misses no touch, and that an outline which passes has a true inside. That a finished crack does divide its piece, that a sheet is a rectangle, and that slid pieces lie apart are only tested.

**No glass is lost or used twice.** It's proved that a sheet's account has each piece in one place, and that what it counts on the bench, on the shelf or in a window is just what's there, once and in that very shape. It's also proved that the bench has glass from only one sheet, that the shelf holds at most eight offcuts and none under 30 cm², and that she gets the offcut that she takes.

Which way a piece goes is only tested. One of 30 cm² or more that leaves the bench, other than for the window, goes on the shelf, which all windows share. A smaller one goes on the heap, and an untouched sheet goes back on the rack. A ninth offcut sends the smallest of the nine to the heap, or the longest shelved of equals, and just picking that one is proved. A piece that's replaced in a window becomes its own sheet's scrap, whatever its size.

Touching an offcut takes it off the shelf, then clears the bench, and lays it there alone, where it was in its sheet, for the current pane. It keeps its sheet's number, its scores and any open crack, and breaks as if it had never left, which is only tested. With the window full and the bench bare, she's told to choose a pane first.

**While she has the cutter, half-cut glass leaves the bench only when she says so.** That's glass that has been broken since it was laid there, and whose piece is neither spoiled nor accepted, even by laying out just now. Choosing an offcut, or another glass, pane or window, asks first and says where the glass will go. The question drops any stroke that it interrupts, and only a fresh touch or key answers it. The swatch of the sheet on the bench does nothing.

It's proved that only **New sheet**, which never asks, or a yes takes such glass away, and that while the question is open, nothing but a yes changes the workshop. Telling whether glass is half-cut, asking at just those times, and what the question says are only tested.

### Taking a break back
**Take back**, which is `z` or a curved arrow on a phone, undoes the latest crack, hers or the apprentice's, whether it's running, stalled or finished, and however many presses drove it. Once a crack has run away and parted the glass, further cracks are part of the same break, until she scores, moves the pattern or takes it back. Setting the pattern down where it was doesn't move it.

**Once a break is taken back, any presses give the break that they'd have given the first time.** The pieces, their scores, the pattern and the verdict are as before the break's first press, so a sheet that had no other break isn't half-cut. Whatever the break sent to the shelf or the heap comes back, even an offcut that it pushed off. Later scores are gone, with any hint, and any stroke or press that she's in the middle of.

It goes back one step only. The button is disabled until a crack has been opened since the glass was laid or since she last took one back, and once the piece fits. So a crack that came with an offcut can't be taken back, though further cracks can. While it's disabled, `z` does nothing at all. Otherwise it first ends laying out and takes the cutter.

It's proved that the bench, the shelf, the heap and every sheet's account go back exactly, whatever she has done since, and that no window changes and she keeps her sheet and pane. It's proved to work just once, never after the piece fits or the bench is cleared, and otherwise to change nothing. So is that each new crack begins a break, except after a noticed runaway, which no press or wait ends, and that the apprentice never takes one back. That the same presses then give the same break is only tested, as are noticing a runaway and ending one.

### Hints and the apprentice
**Hint** shows a cut as a line of beads, and rings the place to press, which may be beside the line to keep clear of old scores. It rubs none out, and says so if they're why it finds no cut. The cut breaks cleanly however it's pressed, or failing that, does no harm. If it's a gentle line, but a score that she has drawn since is yellow anywhere, the page warns her and asks for the lightest taps, and the ring stays. On a spoiled piece, Hint moves the pattern to where one piece covers it wholly, or says that it found no place. It may miss one with under 5 mm to spare.

**Tracing a hint exactly, and pressing as the page says, never spoils the piece.** That's from either end, anywhere in the ring, among any old scores, and with quick taps of up to half a second. It isn't proved, but every hint is checked on a copy of the bench, traced both ways and cracked from each place that a press in the ring could open. A place for the pattern is checked to be clear of its piece's edges. Finding those places, that the check's shortcuts miss nothing, that a mix of pressures does no worse than one, and that Hint does find a cut or a place are only tested.

The apprentice cuts until the visitor touches the bench, and again after **Watch**. The apprentice cuts to the pattern where it lies, and takes only whole sheets. She tries her first deep hollow in one go, spoils the sheet, and then takes it in bites. Left alone, she finishes all three windows.

## Known limits
Places are in millimeters from the middle of the light box, across and then down.
- Nothing is saved, so a reload loses every window and the shelf.
- With three strokes, one of which overshoots a join, it can matter which is pressed. On the first sheet, score from (-120, 60) to (-20, 60), from there to (0, 60), and from (-30, 57) to (120, 72). A hard press at (-70, 58) breaks cleanly, but one at (50, 63) leaves the score at the join.
- A curve that's safe in one stroke may turn yellow and run away in two, if it's within 2 degrees a centimeter of its glass's limit. For a row of strokes of under 15 mm each, that's 3 degrees.
- Any press drives a stalled crack on, even one across a gap or on the wall.
- An offcut that already fits is accepted even with a stalled crack in it, while the page asks her to finish that crack. To see it, cut the amber pane's shape from the first sheet, stall a crack in that piece, choose the amber pane, and touch the offcut.
- Pressing `z` while she lays out, with the pattern where the piece fits, puts that piece in the window and takes nothing back.
- After Watch, nothing asks. The apprentice may spoil a half-cut piece and take another sheet, as she does on the violet pane, or replace a finished pane if that's the one that's chosen.
- Hint may tell her to try a new sheet when one step of the pattern would get the piece accepted.
- A hand that isn't exact can still lose a hint. If it has made a gentle line yellow, only the lightest taps are likely to hold. Of 100 tracings of Moonrise's first hint at a phone's scale, taps of 0.1 s spoiled none, and taps of 0.3 s spoiled 43.
- On a phone of 390 by 844 pixels, a thumb that slips by 8 pixels scratches the glass, and the next press opens the scratch.
- At 320 by 568, Help is off the screen, and the last swatch and some advice are cut off.
- On a phone on its side, as at 667 by 375, advice is printed over the light box, and some can't be read.

## The code
It's all in site/src. app.stet is the page, session.stet runs the loop, and advice.stet chooses the words.

| Where | What's there |
|-|-|
| rules/ | This is the geometry. Outlines and cracks are in whole hundredths of a millimeter, so areas and crossings are exact. Each rule is a claim below its type, so start with Sheet, Crack, Trail and Score. |
| rules/pull.stet, side.stet, nesting.stet | They weigh a crack's pulls, find the deep hollows, and find room for a pattern. proofs/ring.stet shows why an outline has a true inside. |
| rules/join.stet, straight_ends.stet | They make one score of several strokes, and make up for the wheel running straight at a stroke's ends. |
| shop/studio.stet | Every command comes in here, so start with `Studio.obey`. |
| shop/workshop.stet, workshop/ | A Workshop has the bench, the shelf, the heap and the windows. Its parts are handwork, stock, taking_back and timing, and account.stet states that no glass is lost or used twice. |
| shop/bench.stet | This is the light box, where one sheet is broken up. Its claims tie the rules to the glass that's in view. |
| shop/idea.stet, plan.stet, hint.stet | They draw up cuts, try one on a copy of the bench, and vet one for a hint. aim.stet places its ring, and apprentice.stet cuts by the same plans. |
| picture/ | This draws it all. Start with scene.stet. |

A file's tests are beside it. laying_out.tests and offcuts.tests follow a visitor through several files, and shop/visitor.tests and rules/shapes.tests have the helpers that tests share.

The page uses Stet's look, icons, dialog, tooltips and shortcuts. It leaves out toasts, because advice has to stay in view until it's acted on. It leaves out list_keys, whose arrows are the ruler's, so the shelf is eight plain buttons that Tab reaches, like the swatches.
