// The publishers that are waiting for room, in the order in which they began to wait.
//
// Those at the front are admitted, which means that room has been set aside for them. They've been
// woken, and may publish in any order, so one whose core is busy holds up nobody else.
//
// Each loop here is a `for`, so that a program with `must terminate` can be released.

import sorted { SortedMap }
import tasks

// A waiter's place, which is higher than that of everyone ahead of it.
pub type Place = Int

// Each has a key of its own, so that room wakes only those that it's for.
pub data Waiter { key: tasks.Notify, unit: tasks.UnitId }

// What a waiter keeps, from joining until it leaves.
pub data Ticket { place: Place, key: tasks.Notify, end_wake: tasks.EndWake }

pub type Line {
  admitted: SortedMap<Place, Waiter> = SortedMap.new(),
  queued: SortedMap<Place, Waiter> = SortedMap.new(),
  last_place: Place = 0,
  // A panic or a limit can stop a waiter's unit of work, and then it never leaves. That wakes one
  // of each core's waiters on this key, so that the room that it had is passed on.
  pub readonly stopped: tasks.Notify,
  // What `tasks.end_wake_count` was when the admitted waiters were last checked for stops.
  end_wakes_seen: Int = 0,
  // The size at which the queue is next checked for them.
  sweep_size: Int = 0,
}
  claim @admitted.is_valid() and @queued.is_valid()

pub fn Line.new() -> Line { Line { stopped: tasks.Notify.new() } }

pub fn Line.size(self) -> Int { @admitted.size + @queued.size }

pub fn Line.admitted_count(self) -> Size { @admitted.size }

pub fn Line.queued_count(self) -> Size { @queued.size }

pub fn Line.is_admitted(self, ticket: Ticket) -> Bool { @admitted.has(ticket.place) }

// Puts the calling task at the back.
pub fn Line.join(edit self) -> Ticket {
  // A stopped waiter in the queue is in nobody's way, but it takes memory. Looking for those only
  // when the queue has doubled keeps a long line fast.
  if @queued.size >= @sweep_size {
    @queued.retain((_, waiter) => not waiter.unit.has_ended())
    @sweep_size = 2 * @queued.size
  }

  @last_place = @last_place.checked_add(1) else panic("2^63 waits would take centuries")
  key = tasks.Notify.new()
  _ = @queued.put(@last_place, Waiter { key, unit: tasks.current_unit() })
  Ticket { place: @last_place, key, end_wake: @stopped.wake_one_at_end() }
}

// Only the task that joined can do this. It has to, even if it was dismissed.
pub fn Line.leave(edit self, ticket: Ticket) {
  ticket.end_wake.cancel()
  if @admitted.remove(ticket.place) is none { _ = @queued.remove(ticket.place) }

  // An emptied map may keep its room, and a wait should take memory only while it lasts.
  if @size() == 0 { @clear() }
}

// Admits and wakes the first in the queue, or drops it if it was stopped.
pub fn Line.admit_next(edit self) {
  claim @queued_count() == max((old self).queued_count() - 1, 0)
  claim @admitted_count() <= (old self).admitted_count() + 1

  first = @queued.pop_first() else return
  if first.value.unit.has_ended() { return }
  _ = @admitted.put(first.key, first.value)
  first.value.key.wake_all()
}

// Sends the latest of the admitted back to the front of the queue, until at most `count` are left.
pub fn Line.limit_admitted(edit self, count: Size) {
  claim @admitted_count() == min((old self).admitted_count(), count)
  claim if (old self).admitted_count() <= count { identical(self, old self) }

  if @admitted.size <= count { return }
  for done in 0..@admitted.size - count {
    invariant @admitted.size == (old self).admitted.size - done

    last = @admitted.pop_last() else break
    _ = @queued.put(last.key, last.value)
  }
}

// Takes back the room of admitted waiters that were stopped.
pub fn Line.drop_stopped(edit self) {
  claim @admitted_count() <= (old self).admitted_count() and identical(@queued, old @queued)

  if @admitted.is_empty() { return }
  end_wakes = tasks.end_wake_count()
  if end_wakes == @end_wakes_seen { return }
  @end_wakes_seen = end_wakes
  @admitted.retain((_, waiter) => not waiter.unit.has_ended())
}

// Wakes those that haven't been woken, and empties the line.
pub fn Line.dismiss(edit self) {
  for entry in @queued.iter() { entry.value.key.wake_all() }
  @clear()
}

fn Line.clear(edit self) {
  @admitted = SortedMap.new()
  @queued = SortedMap.new()
  @sweep_size = 0
}
