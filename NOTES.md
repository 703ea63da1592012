# Notes

## Open questions
- SPEC.md names only dotted borders among the styles. We offer solid, double, dotted and dashed, and mostly follow CSS where the spec is silent. Are groove, ridge, inset or outset wanted?
- Should very small dots be sharp, or even? SPEC.md says even, so dots aren't moved to whole pixels, and some of a 1-pixel border's look softer than others.
- May `paint` use several cores? SPEC.md doesn't say, and the tuning ticket puts time first, so a large box does. On four cores that makes a busy window about 8% quicker, for about 15% more CPU time and 1.8 MB. To undo it, remove `share_middle` from src/picture.stet.
- Should a dot on a curve be the largest that fits there? Its size comes from an estimate of the border's thickness, which is poor where a border is thick for its corner. A 12-pixel border with radii of 70 by 7 has corner dots of 3 pixels where about 5 would fit, and at 70 by 6.1 they all but vanish. At 70 by 6, or with a radius of 12 and no neighbors, the outer edge cuts them. Measuring each dot's room would be slower, and would change most tapering dots.
- Is the spacing of dots even enough on very flat ellipses? A bend is measured in 16 pieces, so near the tip of a 1000 by 100 ellipse, 3-pixel dots are from 6.02 to 6.25 pixels apart. More pieces would slow every dotted corner.
- Should a square corner's other radius count toward shrinking? It does, as in CSS. In a 100-pixel box, a corner of 1000 by 0 turns another's radius of 20 into 2.
- Do borders millions of pixels wide have to be quick? In the largest circle, a dashed side of a sixteenth of a pixel beside a border of 4,000,000 takes over 2 seconds, even in a frame of 16 pixels.

## Rules that must always hold
1. Nothing is painted outside the box, or outside the clip.
2. No backdrop shows between an opaque border and its fill, or where two borders meet.
3. A symmetric box produces exactly symmetric pixels, if its axis is one of the pixel grid's too. Errors in the last bits of its position or size don't make it lopsided across or down.
4. Radii that are too large for the box all shrink by the same proportion, and radii that fit are left alone.
5. The dots of a side are evenly spaced.
6. Repainting part of a box gives the same pixels there as painting all of it.
7. A large box paints at nearly the speed of copying its pixels.
8. A box's pixels don't depend on which of the two painters takes it, or on the number of cores.
9. No valid box makes `paint` fail, panic or run forever.
10. Blending rounds each channel to the nearest whole number, and no channel carries into another.

## Other rules
- The background reaches the outer edge, and shows through a translucent border and between dots, dashes and double lines.
- Colors are blended as they're stored, with no gamma correction.
- A corner is square if either of its radii is 0. An inner radius is the outer one less the border beside it.
- A corner is divided along the line from the box's outer corner through its inner one. A side of width 0 gets none of it.
- Two opposite borders that are too wide for the box shrink in proportion until they meet. Two that just fill it still meet once they're rounded, unless one is dotted.
- A double border's lines are each about a third of its width, in whole pixels once it's 3 pixels wide.
- Dots are as wide as their border and about that far apart. Each side is spaced by itself, along the middle of its border. Dots shrink where a border tapers around a corner.
- Two dotted sides of one width share a dot in their corner. Otherwise a side's dots stop short of its neighbor. A side's only dot is in its middle, or just far enough from there to clear a neighbor. If it can't fit between the two, it stays in the middle and is cut.
- Dashes are about three widths long and gaps two, with half a dash at each end of a side. A side that's too short for a gap is solid.
