# Notes

## Open questions
- Should the opposite border count as a neighbor of a dotted side? If it's so thick that it reaches past a corner's miter, or the side between has no width, it can cut a dot on the curve. It isn't counted, so those dots stay where they were.

## Rules that must always hold
1. Nothing is painted outside the clip or the reported painted area. Only an outer shadow paints outside the box, and it never shows inside it. An inner shadow shows only inside the borders' inner edge.
2. No backdrop shows between an opaque border and its fill, where two borders meet, or between an opaque ring and an opaque box. If its background stops, a box is only opaque if its borders are solid and opaque too. No fill shows between an opaque inner shadow and its border.
3. A symmetric box produces exactly symmetric pixels, if each of its shadows has the symmetry by itself and its axis is one of the pixel grid's too. Errors of up to a millionth of a pixel in its position or size don't make it lopsided across or down.
4. Radii that are too large for the box all shrink by the same proportion, and radii that fit are left alone. So do those of an outer shadow's shape.
5. The dots of a side are evenly spaced.
6. Repainting part of a box gives the same pixels there as painting all of it, in any frame, even if only its shadows are in view.
7. A large box paints at nearly the speed of copying its pixels. A shadow's cost follows the part that shows in the clip, and not the box's area.
8. A box's pixels don't depend on which painter takes it, or on the number of cores.
9. No valid box makes `paint` or `painted_area` fail, panic or run forever. Both refuse an invalid one, and no pixel changes.
10. Blending rounds each channel to the nearest whole number, and no channel carries into another.
11. A blur reaches at most 1.5 times its size, across and down. From a blur of 1 up, an opaque shadow's alpha is within 6 in 255 of the true Gaussian's average, in each pixel where all of it shows.
12. The painted area is the smallest rectangle of whole pixels that holds the box's rectangle and each outer shape that casts something, grown by 1.5 times its blur. Colors don't affect it, and nor does where the background stops.
13. When the background stops at the borders, its color has no effect on a pixel that lies wholly outside their inner edge.
14. A box with no borders has the same pixels wherever its background stops.
15. An inner shadow with only a positive spread ends just where the borders' inner edge would, if every border were wider by that spread.
16. If a whole dot fits between a side's neighbors, the side has a dot, and neither neighbor cuts one that it doesn't share. README.md's limits on dots apply.

## Other rules
- Unless a box says otherwise, its background reaches the outer edge, and shows through a translucent border and between dots, dashes and double lines. If it stops at the borders' inner edge, the frame's pixels show there instead. That's the edge that inner shadows use.
- A background that stops doesn't show at all if two opposite borders, or one alone, fill the box as their numbers are given. That holds even where rounding leaves a sliver beside a dotted one, unless the box is opaque, which takes dots too thin to be drawn.
- Colors are blended as they're stored, with no gamma correction.
- A corner is square if either of its radii is 0, but its other radius still counts toward shrinking. An inner radius is the outer one less the border beside it.
- A corner is divided along the line from the box's outer corner through its inner one. A side of width 0 gets none of it.
- Two opposite borders that are too wide for the box shrink in proportion until they meet. Two that just fill it, or one that does alone, still fill it once they're rounded, and may be a sixteenth wider for that. A dotted one doesn't count toward this.
- A double border's lines are each about a third of its width, in whole pixels once it's 3 pixels wide.
- Dots are as wide as their border and about that far apart. They aren't moved to whole pixels, so the smallest are even but not all equally sharp. Each side is spaced by itself, along the middle of its border. Dots shrink where a border tapers around a corner.
- Two dotted sides of one width share a dot in their corner. Otherwise a side's dots stop short of its neighbor. A side's only dot is in its middle, or just far enough from there to clear a neighbor. If it can't fit between the two, it stays in the middle and is cut. At a square corner, a dot only fits if it's past the neighbor's inner edge.
- Where a curve runs on past a thick neighbor at the side's other end, the nearest dot may touch that neighbor. It moves only if it would be cut, and only as far as it must, and the rest are spaced evenly from there. Dashes don't move.
- If all of a side's dots would shrink to a sixteenth or be centered in the opposite border, it has just one, as near to the middle of its straight part as its neighbors allow. A side that shares both of its corners' dots is left as it is. The opposite border isn't a neighbor, so it may cut a dot.
- Dashes are about three widths long and gaps two, with half a dash at each end of a side. A side that's too short for a gap is solid.
- A shadow's offset, spread and blur are checked as they're given, and then each is rounded to a sixteenth by itself. A blur that rounds to 0 is no blur.
- A spread leaves a radius of 0 as it is. A square corner's other radius changes with it, and counts toward an outer shadow's shrinking. Since only the radii change, a ring is thinner than its spread along a flat ellipse.
- The radii of the borders' inner edge don't shrink to fit, and nor do those of an inner shadow's hole, whatever its offset, spread and blur. A curve that's too long is cut off by the far side, or by the opposite curve.
- Shadows with no blur are layered sample by sample, so two whose edges meet or coincide leave no seam or fringe. A blurred one has one alpha for a whole pixel, and gets that much of its share where the box's edge crosses the pixel.
- Neither kind of shadow shows through a translucent border, or between dots, dashes or double lines.
- The painted area holds the box's rectangle even if that has no width or height.
- A program that depends on every field of a box, or on every reason for a refusal, may need an edit when one is added.
