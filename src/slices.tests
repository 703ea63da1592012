// The slices have to give just the pixels of the general painter. fuzz/main.stet tries many more.

import random
import /fuzz/scenes { Scene, any_scene, tight_scene, uniform }
import ./figure { Style }
import ./grid { Pixel, Steps, steps_per_pixel }

test "a small box gets the general painter's pixels" (seed: u64) {
  expect any_scene(seed, each(20, 64)).compare() != :different
}

test "a box with corners up to the slices' limit gets the general painter's pixels" {
  for seed in 0..20 { expect any_scene(u64(seed), 300).compare() != :different }
}

test "a box whose lengths are at ties and limits gets the general painter's pixels" (seed: u64) {
  expect tight_scene(seed).compare() != :different
}

test "a box that's shared among the cores gets the general painter's pixels" {
  set_time_limit(120s)
  var rng = random.new(each(1, 2, 3))
  var sketch = scenes.any_sketch(edit rng, 20)
  (width, height) = each((600, 501), (13, 24_001))
  sketch.edges.right += width * steps_per_pixel
  sketch.edges.bottom += height * steps_per_pixel
  window: Sides<Pixel> = Sides { top: 1, right: width + 20, bottom: height + 20, left: 0 }
  expect Scene { figure: sketch.figure(), stride: window.right + 1, window }.compare() == :alike
}

test "a sample that two dots touch at is counted once" {
  edges: Sides<Steps> = Sides { top: -2, right: 111, bottom: 429, left: 80 }
  expect uniform(edges, 12, 14, :dotted).compare() != :different
}

test "the slices take a box that's at one of their limits, and not one that's a step beyond" {
  (style, beyond) = (each(Style.all), each(0, 1))
  verdict: scenes.Verdict = if beyond == 0 { :alike } else { :declined }
  edges: Sides<Steps> = Sides { top: 0, right: 2800, bottom: 2700, left: 0 }
  expect uniform(edges, 80 * steps_per_pixel + beyond, 48, style).compare() == verdict
  expect uniform(edges, 0, 32 * steps_per_pixel + beyond, style).compare() == verdict

  hairline = Sides { ..edges, bottom: 2 * steps_per_pixel + 1 - beyond }
  expect uniform(hairline, 0, 0, style).compare() == verdict
}

test "most boxes are ordinary, and so are many at the limits" {
  expect List.filled_by(200, seed => any_scene(u64(seed), 64).compare()).count(it => it == :alike)
    > 140
  expect List.filled_by(200, seed => tight_scene(u64(seed)).compare()).count(it => it == :alike)
    > 100
}
