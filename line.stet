// The publishers that are waiting for room, in the order in which they began to wait.
//
// A panic or a limit can stop a waiter's unit of work, and then it never leaves. So each waiter
// watches the unit of the one just ahead of it, and is woken to look again when that one leaves.
// std's semaphore would do that too, but it lets waiters overtake one that's near its deadline.
//
// Each loop here is a `for`, so that a program with `must terminate` can be released.

import sorted { SortedMap }
import tasks

// A waiter's place, which is higher than that of everyone ahead of it.
pub type Place = Int

// Each has a key of its own, so that making room wakes just one.
pub data Waiter { key: tasks.Notify, unit: tasks.UnitId }

pub type Line { waiters: SortedMap<Place, Waiter> = SortedMap.new() }

pub fn Line.new() -> Line { Line {} }

pub fn Line.is_empty(self) -> Bool { @waiters.is_empty() }

// Puts the calling task at the back, to be woken on `key`.
pub fn Line.join(edit self, key: tasks.Notify) -> Place {
  last = @waiters.last()?.key else 0
  place = last.checked_add(1) else panic("2^63 waits would take centuries")
  _ = @waiters.put(place, Waiter { key, unit: tasks.current_unit() })
  place
}

// Returns the unit of the waiter just ahead, or none if this one is first. It passes over those
// that were stopped, and removes them.
pub fn Line.unit_ahead(edit self, place: Place) -> tasks.UnitId? {
  for _ in 0..@waiters.size {
    ahead = try @waiters.iter().less_than(place).descending().first()
    if not ahead.value.unit.has_ended() { return ahead.value.unit }
    @remove(ahead.key)
  }

  none
}

pub fn Line.leave(edit self, place: Place) {
  @remove(place)
  if @waiters.iter().greater_than(place).first() is some(behind) { behind.value.key.wake_all() }
}

// Wakes the first waiter that hasn't been stopped.
pub fn Line.wake_first(edit self) {
  for _ in 0..@waiters.size {
    first = @waiters.first() else return
    if not first.value.unit.has_ended() { return first.value.key.wake_all() }
    @remove(first.key)
  }
}

// Wakes everyone, and empties the line.
pub fn Line.dismiss(edit self) {
  for entry in @waiters.iter() { entry.value.key.wake_all() }
  @waiters = SortedMap.new()
}

fn Line.remove(edit self, place: Place) {
  _ = @waiters.remove(place)

  // An emptied map may keep its room, and a wait should take memory only while it lasts.
  if @waiters.is_empty() { @waiters = SortedMap.new() }
}
