// What extremes.stet and the tests both do to a generated length.

// Rounds a length down to a sixteenth of a pixel, so that painting it rounds nothing.
pub fn in_steps(pixels: F64) -> F64 { (pixels * 16.0).floor() / 16.0 }
