# Reviews

## 2027-01-07, of 8b5037f
**No bug was found.**

### What was tried
All of it went through `paint`, in optimized builds of callers that aren't committed.
- 3.5 million generated boxes, with every style, up to 7 shadows and either background edge, in frames of 12 to 1,200 pixels. Each was painted whole, in tiles with padded rows, mirrored, moved by whole pixels, and with a shadow that can't show. The pixels always agreed and stayed premultiplied, and nothing panicked.
- 1,500 blurred shapes, from slivers to large ellipses, with blurs of 1 to 256, against a separate integral of the Gaussian. The worst alpha was out by 2.3 in 255, where 6 is allowed.
- About 160 boxes by eye: pills, leaves, tabs, dividers and cramped circles, in each style and with rings and shadows.
- The times of 45,000 boxes, in frames of up to 3840 × 2160. None of up to 50,000 pixels across took more than 0.13 s.
- README.md's example, in a new program that added the package. It prints what it says.

### For the owner to decide
These follow the tickets or the notes, but a user could notice them. Rectangles are x, y, width, height.
1. **An inner ring can vanish around a large corner.** Take a white tab at 0, 0, 100, 40 with top radii of 40, square bottom corners, black borders of 2, and a red inner shadow with a spread of 1. The red line runs along the top and the bottom, but rows 6 to 22 have none of it on the left, and the fill touches the border there. That's what the shadows' ticket gives, since the hole's radii shrink to fit and the inner edge's don't. README.md doesn't list it as a limit. Should the ring follow the border instead?
2. **The sliver in NOTES.md's open question shows more than the background.** Take a box at 10, 10.2, 40, 13.4 with only a top border, opaque black and 13.4 wide, so that it fills the box. With either background edge, pixel (30, 23) has a sixteenth of whatever lies inside the border. With a clear background and a black ring on a white frame, that's the frame: the pixel is (16, 16, 16), a faint seam between two blacks. With a red inner shadow, it's red. One answer could settle all three.
3. **A layout that uses 32-bit floats can make a centered box lopsided.** A box at x = 100.0312576, 99.9375 wide, is one such float's last bit away from being centered on 150. Its end columns have alphas of 239 and 255. Rule 3 forgives errors in the last bits, but only up to a millionth of a pixel. It takes an edge at an odd 32nd of a pixel, so it's rare.

README.md's other three limits, which the owner has already accepted, are as it describes them:
- A dotted underline whose radius equals its width, such as 4 and 4, has its two end dots cut.
- Around an ellipse of 1000 by 100, 3-pixel dots are from 5.97 to 6.25 pixels apart.
- In the largest circle, a dashed sixteenth of a pixel beside a border of 5,000,000 takes 4 s in a frame of 16 by 16.
