// How far along a smooth movement is.

// Goes from 0 to 1 between two times, starting and ending gently.
pub fn eased(time: F64, from: F64, to: F64) -> F64 {
  share = ((time - from) / (to - from)).clamp(0.0, 1.0)
  share * share * (3.0 - 2.0 * share)
}

// Goes from 0 to 1 and back between two times.
pub fn pulse(time: F64, from: F64, to: F64) -> F64 {
  share = ((time - from) / (to - from)).clamp(0.0, 1.0)
  4.0 * share * (1.0 - share)
}
