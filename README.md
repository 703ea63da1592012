# boxpaint
boxpaint is a Stet package that paints the boxes of a user interface, such as buttons, cards and text fields, into a picture that you keep in memory. A box has four elliptical corners, a background, four borders and up to 8 shadows. Each border has its own width and color, and is solid, double, dotted or dashed. Curves are smoothed with 256 samples a pixel, and everything else is filled in bulk, so a large box paints about as fast as it could be copied.

## Painting a box
Add the package to your program with `stet add PATH-TO-THIS-FOLDER ui/boxpaint`. This program then paints a blue card with a soft shadow, and prints the two values in its comments.

```stet
import colors
import ui/boxpaint { Border, Borders, Frame, Radii, Radius, Rect, RoundedBox, Shadow }

fn main() {
  // A white picture, with one u32 for each pixel.
  frame = Frame(200, 100)
  var pixels = List.filled(frame.width * frame.height, u32(0xffff_ffff))

  navy = colors.rgb(30, 41, 89)
  card = RoundedBox {
    rect: Rect { x: 20.0, y: 20.0, width: 160.0, height: 60.0 },
    radii: Radii { ..Radii.all(12.0), top_right: Radius { x: 50.0, y: 25.0 } },
    background: colors.rgb(59, 130, 246),
    borders: Borders {
      ..Borders.all(Border { width: 2.0, color: navy }),
      bottom: Border { width: 4.0, color: navy, style: :dotted },
    },
    shadows: [Shadow { color: navy.with_alpha(80), offset_y: 2.0, blur: 8.0 }],
  }

  boxpaint.paint(edit pixels, frame, card)
  Console.print(pixels[50 * frame.width + 100].hex(8))  // ff3b82f6
  Console.print("{boxpaint.painted_area(card).width}")  // 184
}
```

To see what else a box can look like, run [demo/main.stet](demo/main.stet), which paints a gallery into gallery.png:

    stet build demo/main.stet -o tmp/demo && tmp/demo

- **The box is blended over your pixels.** Each is 0xAARRGGBB with premultiplied alpha. If your rows are padded, pass `Frame { width, height, stride }`. `paint` panics if `pixels` is too short for the frame.
- **Lengths are in pixels,** and are rounded to sixteenths. Borders lie inside the rectangle, which may reach beyond the frame. If one border, or two opposite ones, fill it as you give them, they still do once they're rounded, unless they're dotted.
- **The background lies under the borders,** and shows through a translucent one and between dots, dashes and double lines. With `background_edge: :inner` it stops at their inner edge, curves included, and your pixels show there instead. Borders that fill the box then leave no room for it. Shadows are the same either way.
- **A shadow is cast outside the box,** or inside its borders and over the background if it says `is_inner: true`. It has a `color`, an `offset_x` and `offset_y`, a `spread` and a `blur`, and the first in the list is on top. A blur is Gaussian, with a standard deviation of half its size, and reaches 1.5 times its size. For a focus ring, give just a color and a spread.
- **To repaint part of a frame,** pass a `Clip { x, y, width, height }` as the last argument. `painted_area(box)` returns the smallest one that holds a box and its outer shadows, which is what to repaint when the box moves.
- **An invalid box is refused** by both calls, which fail with `InvalidBox`. A box is invalid if a number is NaN or infinite, a size, radius or border's width is negative, anything but a radius is beyond 10,000,000 pixels either way, a blur is outside 0 to 256, or it has more than 8 shadows.

A later version may add a field to a box, or a reason for refusing one, so code that names them all may need an edit. [NOTES.md](NOTES.md) has the finer rules, such as where dots go.

## Limits
- **Dots can be small or cut where a border is thick for its corner,** since they're sized by an estimate. A 12-pixel border with radii of 70 by 7 has corner dots of 3 pixels, and at 70 by 6.1 they all but vanish. At 70 by 6, or with a radius of 12 and no neighbors, the outer edge cuts them. A very thick border on the opposite side can cut them too, where it reaches up a curve.
- **A dotted side's only dot can shrink to nothing when a neighbor takes up the box's whole width.** In a circle of 20 pixels with only a dotted top of 6 and a right border, the dot covers 2 square pixels beside a border of 18, and is gone beside one of 20.
- **The spacing of dots varies on very flat ellipses.** Near the tip of one that's 1000 by 100, 3-pixel dots are from 6.02 to 6.25 pixels apart.
- **Exact symmetry needs each shadow to be symmetric by itself.** Two that mirror each other aren't covered, since one lies on the other and blending is rounded. Their pixels can be a few in 255 from symmetric.
- **Errors in a box's numbers are forgiven up to a millionth of a pixel.** A layout in 32-bit floats can exceed that. Then a centered box can be lopsided by a sixteenth of a pixel, and borders that should just fill a box can fall short by as much.
- **Borders that are millions of pixels wide can be slow.** In the largest circle, a dashed side of a sixteenth of a pixel beside a border of 4,000,000 takes over 2 seconds, even in a frame of 16 pixels.

## Speed
Ordinary boxes are painted by *the slices*, which work out the corners and stretch what lies between them. Any other box goes to *the general painter*, which gives the same pixels but is a few times slower at small corners. It takes boxes with a radius over 80 pixels, a border over 32, or corners, dots or dashes so cramped that they overlap. Nothing is kept between calls.

These times are from the programs in [bench/](bench), on a Xeon with four cores. Their boxes are symmetric from left to right, and others can take two or three times as long. The soft shadows have blurs of 4, 16 and 48.

| Box | Copying its pixels | Solid border | Dotted border | Focus ring | Soft shadow |
|-|-:|-:|-:|-:|-:|
| 120 × 36 | 0.1 µs | 1.0 µs | 5.1 µs | 8 µs | 25 µs |
| 600 × 400 | 36 µs | 25 µs | 36 µs | 43 µs | 100 µs |
| 1920 × 1080 | 810 µs | 150 µs | 210 µs | 240 µs | 650 µs |

A busy window of 1,064 boxes takes about 6 ms at 1920 × 1080, or 60 ms with shadows on its panels, its cards and a third of its controls. A shadow costs about as much as the part of it that's in the clip.

The slices share a box among the cores once about 260,000 of its pixels lie between its top and bottom corners. On one core, the largest box above takes 390 µs with a solid border. Shadows and the general painter always use one core, and `STET_CORES=1` keeps a whole program to one.

## What's proved
`stet prove` checks these for every input, taking edges and shadows as they are once they're rounded to sixteenths. They don't show that a box is painted at all, or in the right colors.
- **Nothing is painted outside the painted area, the clip or the frame.** That covers the padding between rows, and painting on several cores.
- **With no outer shadow, a pixel can only change if it overlaps the box's rectangle.**
- **The painted area is the smallest that holds the box's rectangle and its outer shadows.** A shadow counts as that rectangle moved by its offset, and grown by its spread and 1.5 times its blur. It doesn't count if the spread leaves it no width or height.
- **Both calls refuse just the invalid boxes,** and then no pixel changes.
- **Both calls always end,** though not always quickly: see "Limits".
- **Writing to your pixels can't panic,** if they're long enough for the frame.
- **Each step of blending rounds to the nearest whole number,** and no channel carries into the next. The steps are premultiplying a color, laying one premultiplied color over another, and averaging the colors that share a pixel, except in the slices' corners. Their roundings add up, so a translucent border over a translucent background can be out by about 2 in 255, and many shadows by more.
- **Radii that are too large all shrink by one proportion,** just enough that no two on a side overlap, and are then rounded down to a sixteenth. Radii that fit are unchanged. This covers the step that fits a box's radii or an outer shadow's, but not working out the radii that it's given, or painting with its answer.

## What's only tested
Everything else about how a box looks is tested, on examples and on generated boxes from slivers up to the largest allowed. Many of those tests run with and without shadows, and with either `background_edge`.
- **The pixels are right.** They're compared with those of a plain painter, which looks at each sample in turn and shares no code with the real ones. In frames larger than 16 pixels, and with shadows, it checks only some of the pixels.
  - Solid borders, double borders and sharp shadows have to match exactly.
  - Each blur, from a size of 1 up, has to be within 6 in 255 of the true Gaussian, and no blur may go beyond its reach.
  - In boxes of about the frame's size, the edges of dots and dashes have to be within a sixteenth of a pixel, plus a thousandth of the side's two radii. A dot that has moved for a neighbor may also be out by as far as it would have to move to clear it by twice that. At the tip of a very flat corner that's small for its border, a dot's size or a dash's slant may be that of a point a 32nd of a pixel away.
- **Paint stays where it belongs.** Only outer shadows show beyond a corner's curve, and they don't show inside the box. A background that stops doesn't show beyond the borders' inner edge, and an inner ring ends where wider borders would.
- **There are no seams** between opaque borders and their background, in a box that its borders fill, or beside an opaque ring or inner shadow.
- **A symmetric box has exactly symmetric pixels,** across, down, about a diagonal or by a quarter turn, if the pixel grid has that symmetry too.
- **Dots and dashes are evenly spaced,** as measured in painted pixels. A side has a dot if one fits, and its neighbors don't cut it.
- **The pixels don't depend on how they're painted.** A clip, a narrower frame or another number of cores changes none. The slices are compared with the general painter on 1.6 million boxes.
- **A refusal gives the right reason.**
- **Working out the colors doesn't panic.** `stet add` reports 173 guards and one loop that the compiler's quick search doesn't prove, and two calls of `panic`. Longer proofs show that the loop ends, and rule out some of the guards. The rest check the package's own arithmetic and indexes, and 350,000 boxes of every magnitude trip none of them.

To run the proofs and the tests, use `stet prove` and `stet test --scripts`. Speed is only measured by hand.
