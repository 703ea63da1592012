# boxpaint
A Stet package that paints interface boxes, such as buttons, cards and text fields. A box has four elliptical corners, a background, and a width, color and style for each side: solid, double, dotted or dashed. Curves and dots get 256 samples a pixel, and everything else is filled in bulk.

## Using it
Add it to your program with `stet add PATH-TO-THIS-FOLDER ui/boxpaint`.

```stet
import colors
import ui/boxpaint { Border, Borders, Frame, Radii, Radius, Rect, RoundedBox }

fn main() {
  frame = Frame(200, 100)
  var pixels = List.filled(frame.width * frame.height, u32(0xffff_ffff))

  navy = colors.rgb(30, 41, 89)
  card = RoundedBox {
    rect: Rect { x: 20.0, y: 20.0, width: 160.0, height: 60.0 },
    radii: Radii { ..Radii.all(12.0), top_right: Radius { x: 50.0, y: 25.0 } },
    background: colors.rgb(59, 130, 246),
    borders: Borders {
      ..Borders.all(Border { width: 2.0, color: navy }),
      bottom: Border { width: 4.0, color: navy, style: :dotted },
    },
  }

  boxpaint.paint(edit pixels, frame, card)
  Console.print(pixels[50 * frame.width + 100].hex(8))  // ff3b82f6
}
```

- **Pixels** are yours, and the box is blended over them. Each is 0xAARRGGBB with premultiplied alpha. If your rows are padded, pass `Frame { width, height, stride }`.
- **Lengths** are in pixels, and are rounded to sixteenths. Borders lie inside the rectangle, which may reach beyond the frame.
- **To repaint part of a frame,** pass a `Clip { x, y, width, height }` as the last argument.
- **`paint` fails** with `InvalidBox` if a number is NaN or infinite, a length is negative, or anything but a radius is beyond 10,000,000 pixels. It panics if `pixels` is too short for the frame.

[demo/main.stet](demo/main.stet) paints a gallery of boxes into gallery.png:

    stet build demo/main.stet -o tmp/demo && tmp/demo

## Speed
These times are from [bench/main.stet](bench/main.stet), on a Xeon. Its boxes are symmetric, apart from the one with four colors, so only one of their corners is worked out.

| Box | Copying its pixels | Solid border | Four colors | Dotted border | Translucent fill |
|-|-:|-:|-:|-:|-:|
| 120 × 36 | 0.1 µs | 1.0 µs | 2.2 µs | 5.1 µs | 1.3 µs |
| 600 × 400 | 36 µs | 25 µs | 28 µs | 36 µs | 36 µs |
| 1920 × 1080, one core | 810 µs | 390 µs | 390 µs | 420 µs | 390 µs |
| 1920 × 1080, four cores | | 150 µs | 150 µs | 210 µs | 160 µs |
| 3840 × 2160, one core | 3.3 ms | 1.7 ms | 1.7 ms | 1.8 ms | 1.6 ms |
| 3840 × 2160, four cores | | 0.6 ms | 0.6 ms | 0.7 ms | 0.6 ms |

[bench/repaints.stet](bench/repaints.stet) repaints a busy window of 1,064 boxes, in about 6 ms at 1920 × 1080 and 16 ms at 3840 × 2160.

- **A large box is painted on several cores,** once about 260,000 of its pixels lie between its top and bottom corners. The call returns when they're all done, and the pixels are the same on any number of cores. `STET_CORES=1` keeps a program to one.
- **Unusual boxes take a general painter,** which uses one core and is a few times slower at small corners. Those are boxes with a radius over 80 pixels, a border over 32, or corners, dots or dashes so cramped that they overlap.
- **Nothing is kept between calls.**

## What's proved
- A call that fails changes no pixel.
- Fitting the radii to a box multiplies them all by one proportion, rounding down to a sixteenth. Afterward no two on a side overlap, and radii that already fit are unchanged. Turning your numbers into sixteenths, and painting with the fitted radii, are only tested.
- When a pixel or a vector of pixels is blended over another, an opaque one replaces it and a clear one leaves it alone. Choosing which pixels to blend, and filling opaque runs without blending, are only tested.

## What's only tested
These are tested on generated boxes, from slivers up to the largest allowed:
- Nothing is painted outside the box or the clip, and a clip doesn't change what's inside it.
- No backdrop shows between opaque borders and their fill.
- A symmetric box has exactly symmetric pixels, across, down, about a diagonal or by a quarter turn.
- With solid and double borders, every pixel equals that of a plain painter, which looks at each sample in turn.
- In every style, the fast painter for ordinary boxes gives just the pixels of the general one.

The size and spacing of dots and dashes are measured in painted rectangles and circles. A script checks whole windows, on one core and on several, against known checksums. Indexes and arithmetic that the compiler can't prove safe are checked at run time, apart from sums of colors and areas that wrap by design. Speed is only measured by hand.
