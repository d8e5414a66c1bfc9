import broadcast { SharedRing, WhenFull }
import sim
import tasks

// This also stops the simulator from delaying tasks, so that a test can say exactly when each wait
// ends.
pub fn new_ring<T: Owned>(capacity: Size, when_full: WhenFull) -> SharedRing<T> {
  sim.set_max_delay(0ms)
  SharedRing.new(capacity, when_full)
}

pub fn after<R: Owned, E>(pause: Duration, act: fn() -> R fails E) -> R fails E {
  _ = tasks.sleep(pause)
  act()
}

// Runs `work` in a task that another cancels after a pause.
pub fn cancel_after<R: Owned, E>(pause: Duration, work: fn() -> R fails E) -> R fails E {
  tasks.cancel_when(work, () => after(pause, () => {}))
}

// Runs `work` in a unit of work that a panic stops after a pause.
pub fn stop_after(pause: Duration, work: concurrent fn()) {
  expect tasks.isolated(() => tasks.each_index(2, side => if side == 0 {
    work()
  } else {
    after(pause, () => panic("the test stops this unit"))
  })) fails tasks.StopReport { .. }
}
