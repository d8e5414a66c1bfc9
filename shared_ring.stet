// A ring that tasks share through a port, and can wait on. A port's operations can't wait, so each
// of these methods makes its change and wakes whoever that concerns.
//
// This file has the operations that users call. The calls in waiting.stet are built from others,
// which are in shared_reads.stet and turns.stet.

part of broadcast

// Make a port from this, as in `shared port Orders = SharedRing<Order>`, or a `locked port` to
// share it between cores. It can't be copied, since the copies would wake each other's tasks.
pub unique port type SharedRing<T: Owned> {
  // A port can't lend what it holds, but it can share a Frozen, whether or not that can be copied.
  ring: Ring<Frozen<T>>,
  // Readers that have caught up wait on this for an event or the end. They wait on their
  // identifier's key too, so that news for one subscriber doesn't wake all the others.
  news: tasks.Notify,
  line: Line,
  // The reads that are under way. Ask `reservation_of`, since some of these may have been stopped.
  reservations: Map<Id<Cursor>, Reservation<T>> = Map(),
}
  // There's room for every admitted publisher, and nobody is left in the queue if there's more.
  claim @ring.has_room_for(@line.admitted_count())
  claim @line.queued_count() == 0 or not @ring.has_room_for(@line.admitted_count() + 1)

  // A reserved event is its subscriber's next, apart from a gap of events that were overwritten.
  claim every id, reservation in @reservations {
    @ring.cursors.get(id) is some(cursor)
      and cursor.next <= reservation.position < @ring.published
      and (cursor.next == reservation.position or reservation.position <= @ring.oldest())
  }

// Makes an empty ring.
pub fn SharedRing.new(capacity: Capacity, when_full: WhenFull) -> SharedRing<T> uses tasks {
  SharedRing { ring: Ring.new(capacity, when_full), news: tasks.Notify.new(), line: Line.new() }
}

// Each pub method does what Ring's method or field of the same name does.

pub fn SharedRing.capacity(self) -> Capacity { @ring.capacity }

pub fn SharedRing.when_full(self) -> WhenFull { @ring.when_full }

pub fn SharedRing.published(self) -> Count { @ring.published }

pub fn SharedRing.is_closed(self) -> Bool { @ring.is_closed }

pub fn SharedRing.size(self) -> Size { @ring.size() }

pub fn SharedRing.subscriber_count(self) -> Size { @ring.subscriber_count() }

pub fn SharedRing.can_publish(self) -> Bool { @ring.can_publish() }

pub fn SharedRing.publish(edit self, take event: T) fails Closed | Full uses tasks {
  claim fails == not (old self).can_publish() and (fails Closed) == (old self).is_closed()
  claim if fails { identical(self, old self) }

  @ring.publish(Frozen.of(event))
  take_back_room(edit @line, @ring, safe_count: max(@line.admitted_count() - 1, 0))
  @news.wake_all()
}

pub fn SharedRing.close(edit self) uses tasks {
  @ring.close()
  @news.wake_all()
  @line.dismiss()
}

pub fn SharedRing.subscribe(edit self, start: Start) -> Subscriber<T> uses tasks {
  subscriber = @ring.subscribe(start)
  position = @ring.starting_position(start)
  take_back_room(edit @line, @ring, safe_count: @ring.room_before_displacing(position))
  subscriber.recast()
}

pub fn SharedRing.subscribe_at(edit self, position: Int) -> Subscriber<T>
    fails NoSuchPosition | NoLongerHeld uses tasks {
  claim (fails NoSuchPosition) == not (0 <= position <= @published())
  claim (fails NoLongerHeld)
    == (@when_full() == :refuse and 0 <= position < @published() - @capacity())
  claim if fails { identical(self, old self) } else { @position(result) == position }

  subscriber = @ring.subscribe_at(position)
  take_back_room(edit @line, @ring, safe_count: @ring.room_before_displacing(position))
  subscriber.recast()
}

pub fn SharedRing.unsubscribe(edit self, subscriber: Subscriber<T>) -> Progress? uses tasks {
  progress = try @progress(subscriber)
  @ring.unsubscribe(subscriber.recast())
  @reservations.swap_remove(subscriber.id)
  subscriber.key.wake_all()
  offer_room(edit @line, @ring)
  progress
}

// It's one operation, so no other task can read between finding the position and leaving.
pub fn SharedRing.leave(edit self, subscriber: Subscriber<T>) -> Departure? uses tasks {
  claim result?.position == (old self).position(subscriber) and @position(subscriber) is none

  position = try @position_of(subscriber)
  Departure { position, progress: try @unsubscribe(subscriber) }
}

pub fn SharedRing.position_of(self, subscriber: Subscriber<T>) -> Count? {
  claim result == @position(subscriber)

  @ring.position_of(subscriber.recast())
}

pub fn SharedRing.progress(self, subscriber: Subscriber<T>) -> Progress? uses tasks {
  var progress = try @ring.progress(subscriber.recast())

  // A reserved event isn't missed by being overwritten, unless its read then fails.
  if @reservation_of(subscriber) is some(reservation) and reservation.position < @ring.oldest() {
    progress.missed -= 1
    progress.waiting += 1
  }

  progress
}

pub fn SharedRing.is_at_end(self, subscriber: Subscriber<T>) -> Bool fails NotSubscribed {
  @ring.is_at_end(subscriber.recast())
}

pub fn SharedRing.slowest(self) -> Subscriber<T>? { (try @ring.slowest()).recast() }

// The same identifier, as the ring inside a SharedRing knows it, or the other way around.
fn Subscriber.recast<T, U>(self) -> Subscriber<U> { Subscriber { id: @id, key: @key } }

spec fn SharedRing.position(self, subscriber: Subscriber<T>) -> Int? {
  @ring.position(subscriber.recast())
}

// Whether the ring is closed, and the subscriber is past every event that was published.
spec fn SharedRing.has_had_all(self, subscriber: Subscriber<T>) -> Bool {
  @ring.is_closed and @position(subscriber) == @ring.published
}
