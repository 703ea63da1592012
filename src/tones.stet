// Mixes the colors of a pixel on a straight side, two channels at a time.

must only panic explicitly

import ./pixels { channel }

// A pixel's channels times a number of samples, in two words with 16 bits for each channel. The
// mark's can be negative, so these wrap, but a whole pixel's are those of a true mix of colors.
pub data Tone { blue_red: u32, green_alpha: u32 }

pub inline fn Tone.of(pixel: u32) -> Tone {
  Tone { blue_red: pixel & 0x00ff_00ff, green_alpha: (pixel >> 8) & 0x00ff_00ff }
}

pub inline fn Tone.plus(self, other: Tone, samples: u32) -> Tone {
  Tone {
    blue_red: @blue_red +% other.blue_red *% samples,
    green_alpha: @green_alpha +% other.green_alpha *% samples,
  }
}

pub inline fn Tone.minus(self, other: Tone) -> Tone {
  Tone { blue_red: @blue_red -% other.blue_red, green_alpha: @green_alpha -% other.green_alpha }
}

// Half a unit in each channel, so that `pixel` rounds to the nearest.
pub const rounding = Tone { blue_red: 0x0080_0080, green_alpha: 0x0080_0080 }

pub inline fn Tone.pixel(self) -> u32 {
  ((@blue_red >> 8) & 0x00ff_00ff) | (@green_alpha & 0xff00_ff00)
}

// Though the sums wrap, no channel carries into another or borrows from it. Of a pixel's samples,
// `filled` are background and `bordered` are in the border, and `count` of those are marked.
pub proof fn tones_mix_exactly(
  background: u32,
  unmarked: u32,
  marked: u32,
  filled: u32,
  bordered: u32,
  count: u32,
) {
  require Int(filled) + Int(bordered) <= 256, count <= bordered

  spec plain = rounding.plus(Tone.of(background), filled).plus(Tone.of(unmarked), bordered)
  spec tone = plain.plus(Tone.of(marked).minus(Tone.of(unmarked)), count)
  claim every c in 0..4 {
    channel(tone.pixel(), c)
      == mixed(
        channel(background, c),
        channel(unmarked, c),
        channel(marked, c),
        filled,
        bordered,
        count,
      ) / 256
  }

  words_mix_exactly(
    Tone.of(background).blue_red,
    Tone.of(unmarked).blue_red,
    Tone.of(marked).blue_red,
    filled,
    bordered,
    count,
  )
  words_mix_exactly(
    Tone.of(background).green_alpha,
    Tone.of(unmarked).green_alpha,
    Tone.of(marked).green_alpha,
    filled,
    bordered,
    count,
  )
  joins_channels(tone)
}

spec fn mixed(
  background: Int,
  unmarked: Int,
  marked: Int,
  filled: Int,
  bordered: Int,
  count: Int,
) -> Int {
  128 + background * filled + unmarked * (bordered - count) + marked * count
}

spec fn low(word: u32) -> Int { Int(word) % 0x1_0000 }
spec fn high(word: u32) -> Int { Int(word) / 0x1_0000 }

proof fn joins_channels(tone: Tone) {
  claim channel(tone.pixel(), 0) == low(tone.blue_red) / 256
  claim channel(tone.pixel(), 1) == low(tone.green_alpha) / 256
  claim channel(tone.pixel(), 2) == high(tone.blue_red) / 256
  claim channel(tone.pixel(), 3) == high(tone.green_alpha) / 256
}

proof fn words_mix_exactly(a: u32, b: u32, c: u32, filled: u32, bordered: u32, count: u32) {
  require Int(filled) + Int(bordered) <= 256, count <= bordered
  require low(a) <= 255,
    low(b) <= 255,
    low(c) <= 255,
    high(a) <= 255,
    high(b) <= 255,
    high(c) <= 255

  spec word = u32(0x0080_0080) +% a *% filled +% b *% bordered +% (c -% b) *% count
  spec lows = mixed(low(a), low(b), low(c), filled, bordered, count)
  spec highs = mixed(high(a), high(b), high(c), filled, bordered, count)
  claim low(word) == lows and high(word) == highs

  prove 0 <= lows < 0x1_0000
  prove 0 <= highs < 0x1_0000
  spec exact = 0x0080_0080 + Int(a) * filled + Int(b) * bordered + (Int(c) - Int(b)) * count
  prove exact == lows + 0x1_0000 * highs
  prove Int((c -% b) *% count) == ((Int(c) - Int(b)) * count).floor_mod(1 << 32)
}
