# Notes

## Open questions
- SPEC.md says that layout programs are "built by calls". That's read as calls to this package, so there's no text syntax. A part that's used twice is a function of the program that builds the script.
- May one edit change several constants? Here it changes one, after "rewrite the right constant".
- Which shape is "the same shape" after a rerun? Here it's the one at the same place in the drawing order.

## Rules that must always hold
1. When I take an offered edit and rerun the script, the edge that I dragged is exactly where I put it.
2. A constant that I locked never changes.
3. The edits that disturb fewer other shapes come first.
4. I'm never offered an edit that adds or removes a shape.
5. An edit lists exactly the other shapes that it shifts, and where they end up.
6. If changing one constant in the edge's trace would do, I'm offered it, or told that the search gave up.
7. The offers keep up with my hand.
