// Compares the two painters on far more boxes than the tests have time for.
// Its arguments are the first seed and the number of seeds.

import parallel
import ./scenes { Verdict }

fn main() -> u8 {
  [first, count] = Env.args().filter_map(arg => arg.to_int()) else {
    Log.line("usage: fuzz FIRST-SEED COUNT")
    return 2
  }

  cramped = parallel.filled_by(scenes.cramped_count, at => scenes.cramped_scene(at).compare())
  tight = parallel.filled_by(count, at => scenes.tight_scene(u64(first + at)).compare())
  usual = parallel.filled_by(count / 4, at => scenes.any_scene(u64(first + at), 40).compare())
  passes = [
    report("cramped", 0, cramped),
    report("tight", first, tight),
    report("usual", first, usual),
  ]
  if passes.has(false) { 1 } else { 0 }
}

// Slices that declined every box would never differ, so they have to take at least half.
fn report(kind: Str, first: Int, verdicts: [Verdict]) -> Bool {
  for at, verdict in verdicts {
    if verdict is :different {
      Console.print("the painters differ on {kind} box {first + at}")
    }
  }

  alike = verdicts.count(verdict => verdict is :alike)
  Console.print("{alike} of {verdicts.size} {kind} boxes were painted by both, and alike")
  not verdicts.has(:different) and 2 * alike >= verdicts.size
}
