shared port Waiters = Line { join, size }

test "waiters that never leave don't pile up in a line that doesn't move" {
  with Waiters = Line.new() {
    for _ in 0..10 { _ = Waiters.join() }
    for _ in 0..200 {
      tasks.isolated(() => _ = Waiters.join())
      expect 10 < Waiters.size() <= 20
    }
  }
}
