const finger = PointerEvent { id: 1, touch: true }
const mouse = PointerEvent { id: 2 }
const pen = PointerEvent { id: 3, pen: true }

fn moved(pointer: PointerEvent, across: F64, down: F64) -> PointerEvent {
  PointerEvent { ..pointer, client_x: across, client_y: down }
}

fn counts_after(pointer: PointerEvent, is_on_words: Bool, across: F64, down: F64) -> Bool {
  var grip = Grip.of(pointer, is_on_words: is_on_words)
  grip.follow(moved(pointer, across, down))
  grip.counts()
}

test counts_after {
  mouse, false, 0.0, 0.0    => true
  pen, false, 0.0, 40.0     => true
  finger, false, 8.0, 0.0   => false
  finger, false, -9.0, 0.0  => true
  finger, false, 40.0, 40.0 => false
  mouse, true, 3.0, 0.0     => false
  mouse, true, 0.0, -4.0    => true
  finger, true, 4.0, 0.0    => false
}

test "a finger that's lifted counts, unless it only tapped on words" {
  is_on_words = each(false, true)
  var grip = Grip.of(finger, is_on_words: is_on_words)
  grip.lift()
  expect grip.counts() != is_on_words
}

test "another pointer's moves don't make a finger count" {
  var grip = Grip.of(finger)
  grip.follow(moved(mouse, 40.0, 0.0))
  expect not grip.counts()
}

test "a finger that the browser has taken to scroll with doesn't count, however it moves" {
  var grip = Grip.of(finger)
  grip.follow(moved(finger, 20.0, 0.0))
  grip.give_way(finger)
  grip.follow(moved(finger, 40.0, 0.0))
  expect not grip.counts()
}
