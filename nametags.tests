test "targets that have gone are forgotten" {
  var state = State()
  for id in 0..1000 {
    passing = Target { id, position: point(0.0, 0.0), tag_size: point(60.0, 16.0) }
    state = state.next_frame(100ms * id, [passing]).state
  }

  // That's the one that's there now, and the ten that left in the last second.
  expect state.tracks.size == 11
}
