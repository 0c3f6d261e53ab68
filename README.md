# The Glass Cutter's Score

A sheet of colored glass lies on a light box, over the pattern for one pane of a window, which can be moved to wherever there's good glass. Score it, press beside the score, and a crack runs in slow motion. Arrows at its tips show it weighing the groove against going straight and against the nearest edge. A piece that comes near enough to its pattern goes into the sunlit window as it is, with its gaps, its wobbles and its scratches. Sheets are free, and good offcuts wait on a shelf.

    stet run     # serves it at http://127.0.0.1:8080, for a browser that has WebGPU
    stet test    # runs the tests, some of them in Chromium
    stet prove   # proves the claims

## What you can do
- **Watch.** An apprentice cuts until you touch the bench. She tries her first deep inward curve in one go, spoils the sheet, and then takes it in bites. Left alone, she finishes all three windows. She cuts to the pattern where it lies, and takes only whole sheets.
- **Score** by dragging, from edge to edge, in one stroke or several. The score is yellow where it bends more than the glass allows. The wheel lifts rather than double back.
- **Press** by holding beside a score and letting go. A hard press runs far. A light tap takes bends better, but the crack stalls and needs another. Offcuts can be scored and broken too.
- **Take a break back** with Take back, or the key z, and press the same score again, to see whether lighter taps would have held it. It goes back one step only, but a runaway and any presses too many after it are one step. On a phone, the button is a curved arrow.
- **Take bites.** An edge close on the inside of a bend helps the crack to turn, so a hollow that runs away in one go comes out as thin crescents.
- **Choose** any pane by touching it, and any of nine kinds of glass. A pane that's cut again takes the new piece.
- **Lay out the pattern** with Move pattern, or the key m. A drag slides it, a handle turns it, and the ruler's keys do both. Stripes show where it lacks glass.
- **Cut from offcuts,** by touching one on the shelf.
- **Hint** shows a cut that has been tried and held, and rings the place to press it, which may be beside the line if that keeps clear of old scores. If they're why it finds no cut, it says so. If it asks for quick taps, it holds for any of up to half a second. If it's a gentle line, but a score that she has drawn since is yellow anywhere, the page warns her and asks for the lightest taps instead, and the ring stays. On a spoiled piece, it moves the pattern to a place where one piece on the bench covers it wholly, or says that it found none. It may miss a place with under 5 mm to spare.
- **Use only a keyboard,** if you like. Keys slide, turn and bend a ruler, score along it, and press at its middle. The help lists them.

The teacher has already set two fifths of each window.

## Known limits
REVIEWS.md has the inputs for most of these.
- Nothing is saved, so a reload loses every window and the shelf.
- With three strokes, one of which overshoots a join, it can matter which is pressed, and the crack may leave the score at the join.
- A curve that's safe in one stroke may turn yellow and run away in two, if it's within 2 degrees a centimeter of its glass's limit. For a row of strokes of under 15 mm each, that's 3 degrees.
- A thumb that slips by 8 pixels on a phone scratches the glass, and the next press opens the scratch.
- Any press drives a stalled crack on, even one across a gap or on the wall.
- An offcut that already fits the pattern is accepted even with a stalled crack in it, while the page asks her to finish that crack.
- Pressing z while she lays out, with the pattern where the piece fits, puts that piece in the window and takes nothing back.
- Watch can cost her a half-cut piece, with no question, since the apprentice may spoil it and take another sheet.
- Watch can scrap a pane that she has finished, if that's the one that's chosen.
- Hint may tell her to try a new sheet when one step of the pattern would get the piece accepted.
- A hand that isn't exact can still lose a hint. If it has made a gentle line yellow, only the lightest taps are likely to hold that. On Moonrise's first hint at a phone's scale, taps of 0.1 s spoiled none of 100 tracings, and taps of 0.3 s spoiled 43.
- On a phone that's 320 pixels wide, Help is off the screen, and the last swatch and some advice are cut off.
- On a phone on its side, advice is printed over the light box, and some can't be read.

## The rules that it keeps
Outlines and cracks are kept in whole hundredths of a millimeter, so areas and crossings are exact. Below, "she" is the visitor.

Each rule says which part of it is proved. These gaps are common to all of them:
- The proofs stop short of the page. What a click, a drag or a key asks for, and all that's drawn or said, are only tested.
- The proofs take it on trust that a bend, a distance, an average or an overlap is measured rightly. The measuring is only tested.
- No proof rules out a panic.

**Pieces and scraps always add up to the sheet's area.**
- *Proved:* the pieces of a sheet add up to exactly its area. Each point of the sheet is in exactly one piece, and no piece is empty or reaches beyond the sheet. A break divides one piece in two, and changes no other's shape. The pieces on the bench are just those that the sheet's account has there. The figures for the bench, the shelf, the scraps and the window add up to 315 cm², and each is within 1 cm² of the truth.
- *Checked on every break:* that each part has a closed outline that never touches itself. If not, the glass stays whole. It's proved that this check misses no touch, and that an outline which passes has a true inside. Each new sheet's area is checked too.
- *Only tested:* that a finished crack does divide its piece, that a new sheet is a rectangle, and that pieces lie apart once they've slid.

**No glass is lost or used twice: each part of every sheet is in just one place, whether bench, shelf, heap or window.**

A piece of 30 cm² or more that leaves the bench, other than for the window, goes on the shelf with its scores. Smaller ones go on the heap, and an untouched whole sheet goes back on the rack. The shelf holds eight, for all windows. A ninth sends the smallest of the nine to the heap, or the longest shelved of equals. A piece that's replaced in a window becomes its own sheet's scrap, whatever its size.

Touching an offcut takes it off the shelf, then clears the bench, and lays it there alone, where it was in its sheet, for the current pane. It keeps its sheet's number, and breaks just as if it had never left, so a crack that was open in it still is. With the window full and the bench bare, she's told to choose a pane first. The account is of the whole sheet that the bench's glass came from, and counts its pieces in every window.
- *Proved:* a sheet's account has each of its pieces in just one place. What it counts on the shelf or in a window is just what's really there from that sheet, each piece once and in that very shape. The bench has glass from only one sheet. The shelf never has more than eight offcuts, or any under 30 cm². She gets the offcut that she takes.
- *Only tested:* that a piece of 30 cm² or more does reach the shelf, and that each scrap reaches the heap. So is that an offcut keeps its scores and its crack on the way to the shelf and back, and breaks as if it had never left. Picking the smallest offcut is proved, but that it's the one which then leaves is only tested.

**Moving the pattern changes no glass and no score, and a piece in a window is exactly the piece that was accepted.**

The pattern starts in the middle, unturned, whenever glass is laid on the bench. It's never flipped or resized, and its middle stays over the light box. She can't begin to lay it out while a crack is open, or once the piece fits. Meanwhile nothing is scored or pressed, so the keys that score, press or bend the ruler do nothing. Escape cancels, and any other command ends it first. The piece that covers most of the pattern then becomes the one that she's cutting, where it lies, and it alone is judged. In the window, it lies on its pane as it lay on the pattern. It turns by whole degrees.
- *Proved:* moving the pattern changes no piece and no score, and does nothing while a crack is open or once the piece fits. Its middle is never set down beyond the light box. While she lays out, a drag, a ruler key or Escape changes no glass. When she sets it down, no piece covers more of it than the one that she's given to cut. An accepted piece goes into its pane with its shape and scores unchanged, and lies there as it lay on the pattern.
- *Checked on every hint:* that a place which Hint finds has the whole pattern on one piece, clear of its edges.
- *Only tested:* working out where a moved pattern's corners are, and that Hint does find a place if there's one with 5 mm to spare.

**A crack never crosses a gap.** Once a crack has stalled, though, any press drives it on, even one on another piece.
- *Proved:* a press on one piece opens no new crack in another, and a piece is divided only along a crack that ran in it. A crack is unbroken, and doesn't cross itself. Each end stays inside the piece until it stops on an edge, with a last step of at most 3 mm across or down.
- *Only tested:* that a crack does reach the edge. One that would meet itself, as on a ring of strokes, dies and leaves the glass whole.

**A crack leaves a score, however many strokes drew it, only where it bends more than that glass allows, or truly ends.**

Where a score ends on the glass, and another on the same piece begins or passes within 2 mm of that end and runs onward within 15 degrees of its heading, they count as one. What the strokes' own curves account for isn't counted in those 15 degrees. It doesn't matter which was drawn first, in which direction, or which is pressed, apart from the known limit for three strokes. If several would do, the one that turns least is taken, and then the older. Scores that only cross stay separate, and nothing joins across a gap.

A turn at a join is a bend like any other, and turns yellow once the stroke is lifted, if it's too sharp. On a curve, the join is rounded off as the wheel would have rounded it in one stroke. A smooth curve may still turn yellow at a join if it's within 2 degrees a centimeter of its glass's limit. A step sideways is forgiven: the crack eases over it in the 36 mm on each side, which adds under a degree a centimeter. Steps that add up to a curve are a bend, or they'd be a way around taking bites. A stroke that overshoots a join and ends astray is left at the join, if the other leads farther.
- *Proved:* a crack follows its line point for point, until that bends more than the glass allows, ends, or meets an edge. The line is the score that was opened, with any strokes that were found to carry on from it. Of several such, the one that turns least is taken, and then the older. Moving a score or cutting it short never changes its bends, and it's cut short only at the edge of its piece.
- *Only tested:* finding the strokes that carry on, and making one line of them. So are that the wheel follows the hand, how near an edge a score fades out, that a score isn't lost when it's made or its piece breaks, and that a press opens the nearest one.

**Wherever the pattern lies, a deep hollow in a pane's own glass takes several bites.** No piece is accepted unless at least two breaks took glass from inside it, whatever the scores, the presses and the order of the cuts. Breaks from before the pattern was laid there count. A deep hollow turns inward by over 100 degrees, and more sharply than any glass allows. The Tulip has one in each violet pane, and Moonrise has one in the hill, around its lit doorway. Every other hollow of over 70 degrees holds as it's drawn. A kinder glass may hold a deep one in one go.
- *Proved:* more than about 20 mm from any edge, a crack never follows a bend that's over one and a half times what its glass allows, however lightly it's pressed. A hollow's mouth may be nearer an edge than that.
- *Only tested:* the rule itself, and that bites work. The tests try the tightest curve that a crack could follow, single arcs, short strokes and a wagging hand. They also try a hollow with its horns, the two points of its mouth, at the sheet's edge.

**A piece is accepted if it stands no more than 4.5 mm proud of its pattern, and falls short by no more than 12 mm at any place and 2.5 mm on average. In a deep hollow and at its horns, it may fall short by only 4.5 mm.** If that's why a piece is refused, the page says so. The verdict goes by shape alone, whatever the glass, and is measured at each corner of the two outlines.
- *Proved:* the verdict goes by those four limits. It's about the piece that she's cutting, as it is now, and her pane's pattern, where that lies. Clearing the bench puts that piece into that pane if it fits, and otherwise leaves the pane as it was. It changes no other pane.
- *Only tested:* choosing which part of a break to keep, finding the deep hollows, and that the bench is cleared by itself once a piece fits. Each limit is tried on both sides, to a hundredth of a millimeter.

**Tracing a hint exactly, and pressing as the page says, never spoils the piece.**

That's from either end of the beads, anywhere in the ring, and with any old scores on the glass. A press still opens the nearest score, and Hint rubs none out. It offers a cut that breaks cleanly however it's pressed, or failing that, one that does no harm.
- *Checked on every hint:* the line is traced both ways on a copy of the bench, and her piece is cracked from each place that a press in the ring could open, at the pressures that the page asks for.
- *Only tested:* finding those places, that a mix of pressures does no worse than one, and that Hint does find a cut. Tests cut every pane of every window from its own glass, by doing just what the hints say, with taps of up to half a second anywhere in the ring. Others follow the hints on every pane with its pattern moved, and among old scores.

**The same score and pressure on the same sheet always give the same break.** Where she presses is part of "the same pressure".
- *Checked by the compiler:* nothing in the workshop can use a clock, random numbers or anything else from outside. That covers turning a drag into a score, choosing what a press opens, running the crack and dividing the piece. It gets only the visitor's commands, and how much time has passed.
- *Only tested:* that the frame rate, and the time between cuts, make no difference. Steering uses floats, and no two browsers have been compared.

**Once a break is taken back, any presses give just the break that they'd have given the first time. Taking back never changes a window.**

Take back undoes the latest crack on the bench, hers or the apprentice's, whether it's running, stalled or finished, and however many presses drove it. Once a crack has run away and parted the glass, any further cracks count as part of that break, until she makes a score, moves the pattern or takes it back, and they're all undone together. Setting the pattern down where it was doesn't move it. The bench is as it was just before the break's first press: its pieces and where they lay, their scores, the pattern, the piece that she was cutting and its verdict. Whatever the break swept onto the shelf or the heap comes back, and an offcut that it pushed off the shelf is in its slot again. Scores drawn since are gone, and so are a hint and any stroke or press that she's in the middle of. Taking back a sheet's only break leaves it unbroken, so it isn't half-cut.

The button is disabled until a crack has been opened since the glass was laid on the bench, or since she last took one back, and also once the piece fits. A crack that came from the shelf with its offcut was opened before that, so it can't be taken back, though any further cracks after it can. While the button is disabled, z does nothing at all: it doesn't end laying out, or take the cutter. Otherwise it does both first, and if laying out ends where the piece fits, that's accepted and nothing is taken back. The apprentice never takes one back.
- *Proved:* taking back restores the bench, the shelf, the heap and every sheet's account exactly as they were just before the press that began the latest break. That holds whatever she has pressed, scored or laid out since. Once a runaway has been noticed, no number of presses and no wait begins another break, and at other times each new crack does. It works just once, and not after the piece fits or the bench is cleared. It changes no window, keeps the same sheet on the bench for the same pane, and loses no glass and uses none twice. With nothing to take back, it changes nothing. The apprentice never does it.
- *Only tested:* that the same presses then give the same break. So are noticing a runaway, that a score or a move of the pattern ends it, that the button and the key do take a break back, and that they end laying out, take the cutter, and drop the hint and the stroke.

**While she has the cutter, half-cut glass leaves the bench only when she says so.** That's glass that has been broken since it was laid there, and whose piece is neither spoiled nor accepted. Choosing an offcut, or another glass, pane or window, asks first. The question says where the glass will go. New sheet never asks, and the swatch of the sheet on the bench does nothing. A stroke that the question interrupts is dropped, and only a fresh touch or key answers it. Once she presses Watch, nothing asks, and the apprentice may spoil her piece and take another sheet.
- *Proved:* no button or key takes glass that counts as half-cut off the bench, except New sheet and a yes. If she has just laid the pattern where the piece is spoiled or accepted, it no longer counts. While the question is open, the workshop stands still, and only a yes changes it.
- *Only tested:* telling whether glass is half-cut. So are that she's asked at just those times, that the question says truly where the glass will go, that a yes makes her choice, that a touch from before the question doesn't answer it, and that the sheet's own swatch does nothing.

**Nothing else that a visitor would notice is proved.** Tests open the page, look in its picture for the glass, the score, the crack, the pattern, the window, the shelf and the heap, and read its words. They run the sounds but can't hear them, and they draw on a software GPU, so the frame rate on a real one hasn't been measured.

## The code
It's all in site/src, where session.stet runs the loop and app.stet is the page.
- rules/ has the geometry and the crack. Each rule is a claim below its type, so start with Sheet, Crack, Trail and Score. pull.stet has what a crack weighs, join.stet makes one score of several strokes, side.stet finds the deep hollows, nesting.stet finds room for a pattern, and proofs/ring.stet shows why an outline has a true inside.
- shop/ has the bench, the shelf, the windows and the apprentice. The claims on Bench tie those rules to the glass that's in view, and those on Workshop to the shelf and the windows. The apprentice plans a cut by trying it on a copy of the bench, and aim.stet places a hint's ring.
- picture/ draws it. Start with scene.stet.

The page uses Stet's look, icons, dialog, tooltips and shortcuts. It leaves out toasts, because advice has to stay in view until it's acted on, so it has a line of its own. The shelf is eight plain buttons that Tab reaches, like the swatches, so it leaves out list_keys, whose arrows are the ruler's.
