# Notes

## Open questions
- SPEC.md names only dotted borders among the styles. We offer solid, double, dotted and dashed, and follow CSS where the spec is silent.

## Rules that must always hold
1. Nothing is painted outside the box, or outside the clip.
2. No backdrop shows between an opaque border and its fill, or where two borders meet.
3. A symmetric box produces exactly symmetric pixels.
4. Radii that are too large for the box all shrink by the same proportion, and radii that fit are left alone.
5. The dots of a side are evenly spaced.
6. Repainting part of a box gives the same pixels there as painting all of it.
7. A large box paints at nearly the speed of copying its pixels.
