// The axis of window widths. Each doubling takes the same room, since most folds are at the narrow
// end.
import ../rules/screens { Width, narrowest, widest }

pub const ticks = [320, 480, 640, 960, 1280, 1920, 2560, 3840, 5120]

const range = F64(widest) / F64(narrowest)

// How far along the axis a width is, from 0 to 100.
pub fn percent(width: Int) -> F64 { 100.0 * (F64(width) / F64(narrowest)).ln() / range.ln() }

// Whether labels at these two widths would run into each other.
pub fn is_near(a: Int, b: Int, least_percent: F64) -> Bool {
  (percent(a) - percent(b)).abs() < least_percent
}

pub fn width_at(fraction: F64) -> Width {
  (F64(narrowest) * range.pow(fraction)).round().to_int_clamped(narrowest, widest)
}

expect [320, 640, 5120].map(width => percent(width).round()) == [0.0, 25.0, 100.0]
expect [-0.5, 0.5, 1.5].map(width_at) == [320, 1280, 5120]
