# The Glass Cutter's Score

A sheet of colored glass lies on a light box, over the pattern for one pane of a window. Score it, press beside the score, and a crack runs in slow motion. Arrows at its tips show it weighing the groove against going straight and against the nearest edge. A piece that comes near enough to its pattern goes into the sunlit window as it is, with its gaps, its wobbles and its scratches. Sheets are free.

    stet run     # serves it at http://127.0.0.1:8080, for a browser that has WebGPU
    stet test    # runs the tests, some of them in Chromium
    stet prove   # proves the claims

## What you can do
- **Watch.** An apprentice cuts until you touch the bench. She tries her first deep inward curve in one go, spoils the sheet, and then takes it in bites. Left alone, she finishes all three windows.
- **Score** by dragging, from edge to edge. The score is yellow where it bends more than the glass allows. The wheel lifts rather than double back.
- **Press** by holding beside a score and letting go. A hard press runs far. A light tap takes bends better, but the crack stalls and needs another.
- **Take bites.** An edge close on the inside of a bend helps the crack to turn, so a hollow that runs away in one go comes out as thin crescents.
- **Choose** any pane by touching it, and any of nine kinds of glass. **Hint** shows a cut that will hold. Offcuts can be scored and broken too.

A piece is accepted if it stands no more than 4.5 mm proud of its pattern, and falls short by no more than 12 mm anywhere and 2.5 mm on average. The teacher has already set two fifths of each window. Nothing is saved, so a reload starts afresh.

## The rules that it keeps
Outlines and cracks are kept in whole hundredths of a millimeter, so areas and crossings are exact.

**Pieces and scraps always add up to the sheet's area.**
- *Proved:* the pieces of a sheet add up to exactly its area, and each has some. A break shares out one piece's area between two, and changes no other piece. The figures for the bench, the scraps and the window add up to 315 cm², and each is within 1 cm² of the truth. That a new sheet has the right area is checked each time that one is made.
- *Only tested:* that a finished crack does divide its piece, that pieces don't overlap, and that the glass on the bench and in the heap is what the sheet counts.

**A crack never crosses a gap.**
- *Proved:* each end of a crack is unbroken, and touches no edge of its piece until its last step. That step goes at most 3 mm across or down, and stops on the outline. The test for touching misses no point that two edges share.
- *Only tested:* the test that a crack begins inside its piece, that it's given the right piece, and that it doesn't cross itself. One that would meet itself dies and leaves the glass whole, which none does in a test of a thousand wandering scores.

**A crack leaves the score only where the bend exceeds what that glass allows.**
- *Proved:* it follows the score point for point, until it comes to a greater bend than it was told to allow, or the score ends, or an edge is in the way.
- *Only tested:* measuring the bend, telling the crack what its glass allows, and what it does at a sharper bend, where the pressure and the nearest edge decide whether it holds.

**The same score and pressure on the same sheet always give the same break,** when it's pressed in the same place.
- *Checked by the compiler:* opening, pressing and stepping a crack can use no clock, no random numbers and nothing else from outside.
- *Only tested:* that the frame rate makes no difference. Steering uses floats, and no two browsers have been compared.

Nothing else is proved. Tests cut every pane of every window from its own glass, and check the comparison with the pattern. Others open the page, look in its picture for the glass, the score, the crack, the pattern, the window and the heap, and read its words. They run the sounds but can't hear them, and they draw on a software GPU, so the frame rate on a real one hasn't been measured.

## The code
It's all in site/src, where session.stet runs the loop and app.stet is the page.
- rules/ has the geometry and the crack. The proofs are in edge, outline, sheet and trail, and pull.stet has what a crack weighs.
- shop/ has the bench, the windows and the apprentice. She plans a cut by trying it on a copy of the bench.
- picture/ draws it. Start with scene.stet.

The page uses Stet's look, icons, dialog, tooltips and shortcuts. It leaves out toasts, because advice has to stay in view until it's acted on, so it has a line of its own.
