// A stack of shadows, and the colors that it gives a block of pixels. It sweeps from the top row
// down, and from left to right in each row.

import ./blocks { Block, block_width }
import ./blur { Blur }
import ./cast { Cast }
import ./grid { Distance }
import ./outline { Outline }
import ./pixels { Coverage }
import ./shape { Shape }
import ./sides { Sides }
import ./spans { Columns, Spans, far, lines }

// A bit for each half sample of a pixel.
pub type Samples = [u32; lines]

pub const all_samples: Samples = [0xffff_ffff; lines]

// The same part of each pixel in a block, and its colors.
pub data Share { coverage: Coverage, colors: Block }

// A shape with no blur, and its part of the current row.
data Sharp { shape: Shape, spans: Spans = spans.nothing, columns: Columns = spans.no_columns }

// An inner shadow may have no hole, and then it has no edge.
type Edge = sharp(Sharp) | soft(Blur) | missing

// An outer shadow colors what's inside its edge, and an inner one all the rest.
data Layer { color: u32, edge: Edge, is_inner: Bool }

// The lowest layer is first.
pub type Stack { layers: List<Layer> = [] }

pub fn Stack.new() -> Stack { Stack {} }

// Puts a shadow on top of the others. It's only right within `window`, which is in pixels.
pub fn Stack.push(edit self, cast: Cast, from: Outline, window: Sides<Int>) {
  edge: Edge = match cast.shape(from) {
    some(shape) if cast.blur == 0 => :sharp(Sharp { shape })
    some(shape) => :soft(Blur.new(shape, cast.blur, window))
    none => :missing
  }

  @layers.push(Layer { color: cast.color, edge, is_inner: cast.is_inner })
}

// Moves down to a row, and returns the next row that may be colored differently.
pub simd fn Stack.move_to_row(edit self, row: Distance) -> Int {
  claim if row < far { result > row }

  var next = far
  for edit layer in @layers {
    match edit layer.edge {
      :sharp(sharp) => next = min(next, sharp.move_to_row(row))
      :soft(blur) => next = min(next, blur.move_to_row(row))
      :missing => {}
    }
  }

  next
}

// Moves right to a column, and returns the end of the run that starts there. A run is all of one
// color, or else no longer than a block.
pub inline fn Stack.move_to_column(edit self, column: Distance) -> Int {
  claim if column < far { result > column }

  var end = far
  for edit layer in @layers {
    match edit layer.edge {
      :sharp(sharp) => end = min(end, sharp.next_change(column))
      :soft(blur) => end = min(end, blur.move_to_column(column))
      :missing => {}
    }
  }

  end
}

// Lays it over `below` in some of each pixel's samples, and adds a share for each color they get.
pub inline fn Stack.add_shares(
  self,
  edit shares: List<Share>,
  samples: Samples,
  column: Distance,
  below: u32,
) {
  add_layers(@layers, edit shares, samples, column, [below; block_width])
}

// Where a layer covers only some of the samples, the rest go through the higher layers separately.
simd fn add_layers(
  layers: [Layer],
  edit shares: List<Share>,
  samples: Samples,
  column: Distance,
  below: Block,
) {
  decreases layers.size

  var kept = samples, colors = below
  for at, layer in layers {
    (inside, outside) = split(kept, match layer.edge {
      :sharp(sharp) => sharp.samples(column)
      :missing => [0; lines]
      :soft(blur) => {
        colors = blocks.over(layer.faded(blur.alphas(column)), colors)
        continue
      }
    })

    (covered, bare) = if layer.is_inner { (outside, inside) } else { (inside, outside) }
    if is_none(covered) { continue }
    if not is_none(bare) {
      // allow(deep-input): a box has at most eight shadows.
      add_layers(layers[at + 1..], edit shares, bare, column, colors)
    }

    kept = covered
    colors = blocks.over([layer.color; block_width], colors)
  }

  shares.push(Share { coverage: count(kept), colors })
}

// Returns its colors where its blurred shape has these alphas.
inline fn Layer.faded(self, alphas: [u8; block_width]) -> Block {
  var colors = [@color; block_width]
  for k in 0..block_width {
    colors[k] = pixels.scaled(@color, if @is_inner { 255 - alphas[k] } else { alphas[k] })
  }

  colors
}

inline fn Sharp.move_to_row(edit self, row: Distance) -> Int {
  @spans = @shape.spans(row)
  @columns = @spans.columns()
  @shape.next_change(row)
}

inline fn Sharp.next_change(self, column: Distance) -> Int {
  at = column - @shape.origin()
  if at < @columns.end { @shape.origin() + @columns.next_change(at) } else { far }
}

inline fn Sharp.samples(self, column: Distance) -> Samples {
  at = column - @shape.origin()
  if @columns.has(at) { @spans.bits(at) } else { [0; lines] }
}

// Returns the samples that are in a mask, and those that aren't.
pub inline fn split(samples: Samples, mask: Samples) -> (Samples, Samples) {
  var within = samples, without = samples
  for k in 0..lines { within[k] = samples[k] & mask[k] }
  for k in 0..lines { without[k] = samples[k] & ~mask[k] }
  (within, without)
}

inline fn is_none(samples: Samples) -> Bool {
  var found: u32 = 0
  for line in samples { found |= line }
  found == 0
}

inline fn count(samples: Samples) -> Coverage {
  var total: u32 = 0
  for line in samples { total += u32(line.count_ones()) }
  total
}
