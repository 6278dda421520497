// Plays a cloud's growth as a time-lapse.

const playing_time = 6000.0

// A cloud is slow to paint, so it's shown at just this many stages.
const stages = 40.0

// Goes from 0 when the first bubble leaves the ground to 1 when the cloud is full grown.
pub var progress = if wants_stillness() { 1.0 } else { 0.0 }

pub live stage = stage_at(@progress)

fn stage_at(share: F64) -> F64 {
  // The cloud is never ahead of its bubbles. It's close behind them, and they finish together.
  claim if 0.0 <= share <= 1.0 { share - 0.03 <= result <= share }
  claim if share == 1.0 { result == 1.0 }

  // The product can be rounded up to a whole stage.
  min((share * stages).floor() / stages, share)
}

pub fn wants_stillness() -> Bool { Window.matches_media("(prefers-reduced-motion: reduce)") }

pub fn start_over() {
  if not wants_stillness() { replay() }
}

pub fn replay() { @progress = 0.0 }
pub fn skip_to_end() { @progress = 1.0 }

task play {
  run while @progress < 1.0

  var last_frame = await Window.next_frame()
  loop {
    now = await Window.next_frame()

    // A hidden tab gets no frames, and shouldn't miss the show.
    @progress = min(@progress + min(now - last_frame, 500.0) / playing_time, 1.0)
    last_frame = now
  }
}
