# Notes

## Rules that must always hold
1. Nothing is painted outside the clip or the reported painted area. Only an outer shadow paints outside the box, and it never shows inside it. An inner shadow shows only inside the borders' inner edge. So neither shows through a translucent border, or between dots, dashes or double lines.
2. The painted area is the smallest rectangle of whole pixels that holds the box's rectangle, even if that has no width or height, and each outer shape that casts something, grown by 1.5 times its blur. Colors don't affect it, and nor does where the background stops.
3. No backdrop shows between an opaque border and its fill, where two borders meet, or between an opaque ring and an opaque box. If its background stops, a box is only opaque if its borders are solid and opaque too. No fill shows between an opaque inner shadow and its border.
4. A symmetric box produces exactly symmetric pixels, if each of its shadows has the symmetry by itself and its axis is one of the pixel grid's too. Errors of up to a millionth of a pixel in its position or size don't make it lopsided across or down.
5. A box's pixels don't depend on the clip, the frame, which painter takes it or the number of cores. That holds even if only its shadows are in view.
6. Radii that are too large for the box all shrink by the same proportion, and radii that fit are left alone. An outer shadow's radii are fitted to its shape in the same way.
7. A side's dots are evenly spaced. If a whole dot fits between its neighbors, the side has a dot, and neither neighbor cuts one that it doesn't share. README.md's limits on dots apply.
8. When the background stops at the borders, its color has no effect on a pixel that lies wholly outside their inner edge. A box with no borders has the same pixels wherever its background stops.
9. An inner shadow with only a positive spread ends just where the borders' inner edge would, if every border were wider by that spread.
10. A blur reaches at most 1.5 times its size, across and down. From a blur of 1 up, an opaque shadow's alpha is within 6 in 255 of the true Gaussian's average, in each pixel where all of it shows.
11. Blending rounds each channel to the nearest whole number, and no channel carries into another.
12. No valid box makes `paint` or `painted_area` fail, panic or run forever. Both refuse an invalid one, and no pixel changes.
13. A large box paints at nearly the speed of copying its pixels. A shadow's cost follows the part that shows in the clip, and not the box's area.

## Other rules
Corners and borders:
- Colors are blended as they're stored, with no gamma correction.
- A corner is square if either of its radii is 0, but its other radius still counts toward shrinking, in a box and in an outer shadow's shape.
- An inner radius is the outer one less the border beside it. The radii of the borders' inner edge don't shrink to fit, and nor do those of an inner shadow's hole. A curve that's too long is cut off by the far side, or by the opposite curve.
- A corner is divided along the line from the box's outer corner through its inner one. A side of width 0 gets none of it.
- Two opposite borders that are too wide for the box shrink in proportion until they meet. Borders that just fill it may be a sixteenth wider once they're rounded, so that they still do. A dotted one doesn't count toward that, so rounding can leave a sliver beside it. A background that stops doesn't show in the sliver, unless the box is opaque, which takes dots too thin to be drawn.
- A double border's lines are each about a third of its width, in whole pixels once it's 3 pixels wide.

Dots and dashes:
- Each side is spaced by itself, along the middle of its border. Its neighbors are the two sides that it meets. The opposite border isn't one.
- Dots are as wide as their border and about that far apart, and shrink where the border tapers around a corner. They aren't moved to whole pixels, so the smallest are even but not all equally sharp.
- Two dotted sides of one width share a dot in their corner. Otherwise a side's dots stop short of its neighbor. Where a curve runs on past a thick neighbor, a dot that would be cut moves just far enough to clear it, and the rest are spaced evenly from there.
- A side's only dot is in its middle, or just far enough from there to clear a neighbor. At a square corner, that means past the neighbor's inner edge. If it can't fit between the two, it stays in the middle and is cut, and it can shrink to nothing when a neighbor takes up the box's whole width.
- If all of a side's dots would shrink to a sixteenth or be centered in the opposite border, and it doesn't share both of its corners' dots, it has just one. That's as near to the middle of its straight part as its neighbors allow.
- Dashes are about three widths long and gaps two, with half a dash at each end of a side, whatever its neighbors are. A side that's too short for a gap is solid.

Shadows:
- A shadow's offset, spread and blur are checked as they're given, and then each is rounded to a sixteenth by itself. A blur that rounds to 0 is no blur.
- A spread changes each radius that isn't 0, even a square corner's other one. Since only the radii change, a ring is thinner than its spread along a flat ellipse.
- Shadows with no blur are layered sample by sample, so two whose edges meet or coincide leave no seam or fringe. A blurred one has one alpha for a whole pixel, and gets that much of its share where the box's edge crosses the pixel.
