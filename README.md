# boxpaint
A Stet package that paints interface boxes, such as buttons, cards and text fields. A box has four elliptical corners, a background, and a width, color and style for each side: solid, double, dotted or dashed. It can carry up to 8 shadows, which may be outer or inner, and sharp or blurred. Curves and dots get 256 samples a pixel, and everything else is filled in bulk.

## Using it
Add it to your program with `stet add PATH-TO-THIS-FOLDER ui/boxpaint`.

```stet
import colors
import ui/boxpaint { Border, Borders, Frame, Radii, Radius, Rect, RoundedBox, Shadow }

fn main() {
  frame = Frame(200, 100)
  var pixels = List.filled(frame.width * frame.height, u32(0xffff_ffff))

  navy = colors.rgb(30, 41, 89)
  card = RoundedBox {
    rect: Rect { x: 20.0, y: 20.0, width: 160.0, height: 60.0 },
    radii: Radii { ..Radii.all(12.0), top_right: Radius { x: 50.0, y: 25.0 } },
    background: colors.rgb(59, 130, 246),
    borders: Borders {
      ..Borders.all(Border { width: 2.0, color: navy }),
      bottom: Border { width: 4.0, color: navy, style: :dotted },
    },
    shadows: [Shadow { color: navy.with_alpha(80), offset_y: 2.0, blur: 8.0 }],
  }

  boxpaint.paint(edit pixels, frame, card)
  Console.print(pixels[50 * frame.width + 100].hex(8))  // ff3b82f6
  Console.print("{boxpaint.painted_area(card).width}")  // 184
}
```

- **Pixels** are yours, and the box is blended over them. Each is 0xAARRGGBB with premultiplied alpha. If your rows are padded, pass `Frame { width, height, stride }`.
- **Lengths** are in pixels, and are rounded to sixteenths. Borders lie inside the rectangle, which may reach beyond the frame. If one border, or two opposite ones, fill it as you give them, they still do once they're rounded, unless they're dotted.
- **To repaint part of a frame,** pass a `Clip { x, y, width, height }` as the last argument.
- **The background** reaches the outer edge, so it lies under the borders. With `background_edge: :inner` it stops at their inner edge instead, curves included. Then a translucent border is blended straight over your pixels, and they're left as they were between dots, dashes and double lines. A side of width 0 takes no room, and borders that fill the box leave none for the background. Shadows and the painted area are the same either way.
- **A shadow** has a `color`, an `offset_x` and `offset_y`, a `spread` and a `blur`. An outer one shows only outside the box. With `is_inner: true`, it shows only inside the borders, over the background. The first is on top. A blur is Gaussian, with a standard deviation of half its size, and reaches 1.5 times its size. For a focus ring, give just a color and a spread. An inner ring ends where the borders would if they were wider by that spread.
- **To find what to repaint when a box moves,** call `painted_area(box)`. It returns the smallest `Clip` that holds the box's rectangle and its outer shadows, whatever their colors are.
- **`paint` and `painted_area` fail** with `InvalidBox` if a number is NaN or infinite, a size, radius or border's width is negative, anything but a radius is beyond 10,000,000 pixels either way, a blur is outside 0 to 256, or there are more than 8 shadows. `paint` panics if `pixels` is too short for the frame.

[demo/main.stet](demo/main.stet) paints a gallery of boxes into gallery.png:

    stet build demo/main.stet -o tmp/demo && tmp/demo

## Limits
- **Dots can be small or cut where a border is thick for its corner,** since they're sized by an estimate. A 12-pixel border with radii of 70 by 7 has corner dots of 3 pixels, and at 70 by 6.1 they all but vanish. At 70 by 6, or with a radius of 12 and no neighbors, the outer edge cuts them. A very thick border on the opposite side can cut them too, where it reaches up a curve.
- **Their spacing varies on very flat ellipses.** Near the tip of one that's 1000 by 100, 3-pixel dots are from 6.02 to 6.25 pixels apart.
- **Exact symmetry needs each shadow to be symmetric by itself.** Two that mirror each other aren't covered, since one lies on the other and blending is rounded. Their pixels can be a few in 255 from symmetric.
- **Errors in a box's numbers are forgiven up to a millionth of a pixel.** A layout in 32-bit floats can exceed that. Then a centered box can be lopsided by a sixteenth of a pixel, and borders that should just fill a box can fall short by as much.
- **Borders that are millions of pixels wide can be slow.** In the largest circle, a dashed side of a sixteenth of a pixel beside a border of 4,000,000 takes over 2 seconds, even in a frame of 16 pixels.

## Speed
These times are from [bench/main.stet](bench/main.stet), on a Xeon. Its boxes are symmetric, apart from the one with four colors, so only one of their corners is worked out.

| Box | Copying its pixels | Solid border | Four colors | Dotted border | Translucent fill |
|-|-:|-:|-:|-:|-:|
| 120 × 36 | 0.1 µs | 1.0 µs | 2.2 µs | 5.1 µs | 1.3 µs |
| 600 × 400 | 36 µs | 25 µs | 28 µs | 36 µs | 36 µs |
| 1920 × 1080, one core | 810 µs | 390 µs | 390 µs | 420 µs | 390 µs |
| 1920 × 1080, four cores | | 150 µs | 150 µs | 210 µs | 160 µs |
| 3840 × 2160, one core | 3.3 ms | 1.7 ms | 1.7 ms | 1.8 ms | 1.6 ms |
| 3840 × 2160, four cores | | 0.6 ms | 0.6 ms | 0.7 ms | 0.6 ms |

[bench/repaints.stet](bench/repaints.stet) repaints a busy window of 1,064 boxes, in about 6 ms at 1920 × 1080 and 16 ms at 3840 × 2160.

[bench/shadows.stet](bench/shadows.stet) times boxes with shadows, on four cores. Each soft shadow is moved down by a quarter of its blur.

| Box | No shadow | Soft shadow | Soft inner shadow | Focus ring | Soft, in a 32 × 32 clip |
|-|-:|-:|-:|-:|-:|
| Button, 120 × 36, blur 4 | 1.0 µs | 25 µs | 25 µs | 8 µs | 13 µs |
| Card, 600 × 400, blur 16 | 25 µs | 100 µs | 90 µs | 43 µs | 17 µs |
| Panel, 1920 × 1080, blur 48 | 140 µs | 650 µs | 580 µs | 240 µs | 19 µs |

With shadows on all its panels and cards and a third of its controls, the busy window takes about 60 ms at 1920 × 1080.

- **A shadow costs about as much as the part of it that's in the clip.** It's painted on one core, along with the box's corner rows and any edge that shares its pixels. The rest of the box is painted as it would be with no shadow. Those above are symmetric from left to right, and others take up to twice as long.
- **A large box is painted on several cores,** once about 260,000 of its pixels lie between its top and bottom corners. The call returns when they're all done, and the pixels are the same on any number of cores. `STET_CORES=1` keeps a program to one.
- **Unusual boxes take a general painter,** which uses one core and is a few times slower at small corners. Those are boxes with a radius over 80 pixels, a border over 32, or corners, dots or dashes so cramped that they overlap.
- **A background that stops costs about the same.** With a translucent border, the smallest box in the first table takes 7% longer than with a solid one, and the others no longer.
- **Nothing is kept between calls.**

## What's proved
`stet prove` checks these for every input, with either `background_edge`. They don't show that a box is painted at all, or in the right colors, which is only tested. Edges and shadows are taken as they are once they're rounded to sixteenths.
- **Nothing is painted outside the reported painted area, the clip or the frame.** That covers the padding between rows, and painting on several cores.
- **With no outer shadow, a pixel can only change if it overlaps the box's rectangle.** Leaving alone what's outside a corner's curve is only tested.
- **The painted area is the smallest that holds the box's rectangle and its outer shadows.** A shadow counts as that rectangle moved by its offset, and grown by its spread and 1.5 times its blur. It doesn't count if the spread leaves it no width or height.
- **`paint` and `painted_area` refuse just the invalid boxes** that "Using it" lists, and then no pixel changes. Which reason they give is only tested.
- **Both always end,** though not always quickly: see "Limits".
- **Writing to your pixels can't panic,** if they're long enough for the frame. That working out their colors can't is only tested: see "What's checked at run time".
- **Each step of blending rounds to the nearest whole number,** and no channel carries into the next. The steps are premultiplying a color, laying one premultiplied color over another, and averaging the colors that share a pixel at an edge. Their roundings add up, so a pixel with a translucent border over a translucent background can be out by about 2 in 255, and one with many shadows by more. It's only tested that the painters give these steps the right colors and shares, and that the corners of ordinary boxes, which use a faster method, are averaged correctly.
- **Radii that are too large for the box all shrink by one proportion,** just enough that no two on a side overlap, and are then rounded down to a sixteenth. Radii that fit are unchanged. Turning your radii into sixteenths, painting with the fitted ones, and fitting an outer shadow's radii are only tested.

## What's only tested
These are tried on generated boxes, from slivers up to the largest allowed, in frames of 16, 61 and 200 pixels:
- Nothing is painted outside a corner's curve, and a clip or a narrower frame doesn't change what's inside it.
- No backdrop shows between opaque borders and a background that reaches under them, or in a box that one solid border fills, or two.
- A symmetric box has exactly symmetric pixels, across, down, about a diagonal or by a quarter turn, if the pixel grid has that symmetry too. Across and down, that includes boxes whose numbers are out in their last bits.
- With solid and double borders, pixels equal those of a plain painter, which looks at each sample in turn and shares no code with the real ones. In the two larger frames it checks a sample of the pixels, mostly at edges.
- Dots and dashes match the plain painter's too, in boxes of about the frame's size. Their edges may be out by a sixteenth of a pixel, plus a thousandth of the side's two radii. Dots that have moved for a neighbor may also be out by as far as they'd have to move to clear it by twice that.

The rules on clips, frames and symmetry are tried with shadows too, and so are these:
- With solid and double borders, sharp shadows give just the plain painter's pixels, and blurred ones are within 6 in 255 of it for each blur. That's checked on a sample of the pixels.
- From a blur of 1 up, an opaque shadow's alpha is within 6 in 255 of the true Gaussian's average. The worst in a run by hand, on 5 million pixels, was 3.2. No blur reaches further than 1.5 times its size, even past a curve.
- A sharp inner ring ends where wider borders would, even where a curve is cut off. The blur of such a hole is tried on leaves of up to 8,000,000 pixels.
- Outer shadows don't show inside the box, or inner ones outside it. No backdrop shows between an opaque ring and its box, and no fill between an opaque inner shadow and its border.

The rules on curves, clips, frames and symmetry, and the comparisons with the plain painter, are also tried with a background that stops. So are these, with shadows and without:
- Its color has no effect on a pixel that's wholly outside the borders' inner edge, and one that's wholly inside is as it would be without the choice.
- A box with no borders has the same pixels either way, and so does an opaque box with solid ones.

The spacing of dots and dashes is also measured in painted pixels: along rectangles, around circles, and around elliptical corners beside neighbors of other widths and styles. Between square corners, and on a curve that passes a thick neighbor, dots are checked to be whole if one fits. A side with room for a dot between its curves is checked to have one.

Three scripts run optimized builds:
- test/fuzz.sh checks that the fast painter gives just the pixels of the general one, on 1.6 million boxes, with a background that stops and one that doesn't. Most are at ties, or at the limits where one hands over to the other.
- test/extremes.sh paints 250,000 valid boxes of every magnitude, out to the farthest pixel that one can reach, to see that none panics. It also tries 100,000 with shadows, out to 40,000,000 pixels, and checks that moving them changes no pixel.
- test/repaints.sh checks whole windows, with shadows and without, on one core and on several, against known checksums.

Speed is only measured by hand.

## What's checked at run time
`stet add` reports 190 guards and two loops that the compiler's quick search doesn't prove, and two calls of `panic`. Longer proofs show that the loops end, and rule out the guards on writing to your pixels, and all those in the modules that say `must only panic explicitly`. The rest check that a position fits its type, that a float from a curve is in range, that an index is within the fast painter's own small picture or a blur's own lists, or that a pixel's shares add up. No valid box is known to trip one, but that's only tested.
