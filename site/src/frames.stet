// Time, for the things that move.

pub type Ticker { last_frame: F64 }

pub fn Ticker.new() -> Ticker { Ticker { last_frame: await Window.next_frame() } }

// Waits for the next frame, and returns the seconds since the last. A hidden tab gets no frames, so
// a long gap counts as a short one.
pub fn Ticker.tick(edit self) -> F64 {
  now = await Window.next_frame()
  min(now - replace(edit @last_frame, now), 250.0) / 1000.0
}

pub fn prefers_stillness() -> Bool { Window.matches_media("(prefers-reduced-motion: reduce)") }
