# Reviews

## 2027-01-07, of 8b5037f
**No bug was found.**

### What was tried
All of it went through `paint`, in optimized builds of callers that aren't committed.
- 3.5 million generated boxes, with every style, up to 7 shadows and either background edge, in frames of 12 to 1,200 pixels. Each was painted whole, in tiles with padded rows, mirrored, moved by whole pixels, and with a shadow that can't show. The pixels always agreed and stayed premultiplied, and nothing panicked.
- 1,500 blurred shapes, from slivers to large ellipses, with blurs of 1 to 256, against a separate integral of the Gaussian. The worst alpha was out by 2.3 in 255, where 6 is allowed.
- About 160 boxes by eye: pills, leaves, tabs, dividers and cramped circles, in each style and with rings and shadows.
- The times of 45,000 boxes, in frames of up to 3840 × 2160. None of up to 50,000 pixels across took more than 0.13 s.
- README.md's example, in a new program that added the package. It prints what it says.

### For the owner to decide
These follow the tickets or the notes, but a user could notice them. Rectangles are x, y, width, height.
1. **An inner ring can vanish around a large corner.** Take a white tab at 0, 0, 100, 40 with top radii of 40, square bottom corners, black borders of 2, and a red inner shadow with a spread of 1. The red line runs along the top and the bottom, but rows 6 to 22 have none of it on the left, and the fill touches the border there. That's what the shadows' ticket gives, since the hole's radii shrink to fit and the inner edge's don't. README.md doesn't list it as a limit. Should the ring follow the border instead?
2. **The sliver in NOTES.md's open question shows more than the background.** Take a box at 10, 10.2, 40, 13.4 with only a top border, opaque black and 13.4 wide, so that it fills the box. With either background edge, pixel (30, 23) has a sixteenth of whatever lies inside the border. With a clear background and a black ring on a white frame, that's the frame: the pixel is (16, 16, 16), a faint seam between two blacks. With a red inner shadow, it's red. One answer could settle all three.
3. **A layout that uses 32-bit floats can make a centered box lopsided.** A box at x = 100.0312576, 99.9375 wide, is one such float's last bit away from being centered on 150. Its end columns have alphas of 239 and 255. Rule 3 forgives errors in the last bits, but only up to a millionth of a pixel. It takes an edge at an odd 32nd of a pixel, so it's rare.

README.md's other three limits, which the owner has already accepted, are as it describes them:
- A dotted underline whose radius equals its width, such as 4 and 4, has its two end dots cut.
- Around an ellipse of 1000 by 100, 3-pixel dots are from 5.97 to 6.25 pixels apart.
- In the largest circle, a dashed sixteenth of a pixel beside a border of 5,000,000 takes 4 s in a frame of 16 by 16.

## 2027-01-07, of 0d7fb38
**One small bug was found.** It takes an unusual box. Rectangles are x, y, width, height.

### The bug: a thick neighbor cuts or hides a dot, if the side's other corner curves past it
Paint a quarter circle into a clear frame of its size: a box at 0, 0, 48, 48 with a top right radius of 48, three square corners and no background. Its top border is red, dotted and 4 wide. Its right one is solid blue and 4 wide, and its left one solid blue and 24 wide. It has no bottom border.
- **The right answer** is one whole dot, of 12.6 square pixels. NOTES.md says that a side's only dot moves just far enough to clear a neighbor, and is cut if it can't fit between the two. This one fits, centered at about (26, 10), and is then 6 pixels clear of the right border.
- **The program** paints 8.7 square pixels of red. The left border cuts the dot off flat at column 24.

Two more of the same shape, at 0, 0, 100, 100 with a radius of 100:
- With a left border of 61, and the others 4 as before, **the top has no dot at all.** A whole one fits at (63.5, 25.4), and a solid top shows 46 square pixels.
- With a left border of 50, and the others 2, the top has several dots. Only 0.9 of the first one's 3.1 square pixels shows, though NOTES.md says that a side's dots stop short of its neighbor.

README.md's limit on cut dots is about their size where a border is thick for its corner. These dotted borders are thin for theirs. Dots were whole beside left borders of 20 and 30 in that larger box.

### What else was tried
This review looked where the last one didn't. It all went through `paint`, in optimized builds of callers that aren't committed.
- The painted dots or dashes of 70,000 boxes of up to 120 × 64, enlarged 8 times and measured one by one. Dashes were counted against a separate measure of each side. About 1 in 600 of the boxes with unlike sides had a cut dot or another number of dashes. In the 60 that were looked at, thick borders took up much of the box, as above. On flat elliptical corners, dots and dashes thin out with their border.
- 20,000 generated boxes, with shadows and without, built natively, as Wasm and as JavaScript. All three gave the same pixels.
- Large boxes painted by 12 threads at once, each into its own frame, and from inside a caller's parallel loop into slices of lists, with `STET_CORES` from 1 to 64. The pixels never changed.
- 14,000 clips out to the ends of `Int`, frames of 0 by 2^56, lengths of -0 and 5e-324, and radii of up to 1.79e308 against the exact area of the shape that they should shrink to. All were right.
- About 180 boxes by eye: checkboxes and dividers that are mostly border, sides of mixed styles, triangles, pies and spinners.
- Times with one argument changed at a time, in a frame of 3840 × 2160. The slowest took 35 ms, and no clip of 300 × 200 took over 0.12 ms. bench/main.stet and bench/shadows.stet give about README.md's times on four cores.
- The gallery, and `stet prove deps` in a project that added the package. Both work.

### For the owner to decide
4. **Do two shadows that mirror each other "share the symmetry" of rule 3?** Take a white box at 20, 20, 60, 20 with radii of 6, on a white frame of 100 by 60. Give it two shadows of (59, 130, 246) with an alpha of 192 and a blur of 8, offset by -4 and 4 across. Then 72 pairs of mirrored pixels differ by 1 in 255, such as (26, 14) and (73, 14). With two more, offset up and down, some differ by 3. It can't be seen, but it isn't exact. If the rule means that each shadow is symmetric by itself, NOTES.md could say so.
