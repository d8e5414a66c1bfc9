// A bounded ring of events that any number of subscribers read at their own pace.
//
// Events are numbered from 0 in the order they're published, and that number is an event's
// position. The ring holds the newest events, and a subscriber's cursor is the position of the next
// one that it wants.

pub module

must only panic explicitly

import idmap { Id, IdMap }

pub type Capacity = Size where it >= 1

// A number of events, or a position. A busy ring could outgrow a Size, so this has all of an Int's
// room.
pub type Count = Int where it >= 0

// Where a new subscriber begins: with the next event to be published, or the oldest still held.
pub type Start = next | oldest

// What a subscriber gets: an event, or the number of events that were overwritten before it could
// read them.
pub type Delivery<T> = event(T) | missed(Count)

// Identifies a subscriber. The T keeps it from being used with a ring of another event type, but
// nothing ties it to one ring, so use it only with the ring that it came from.
pub type Subscriber<T> { id: Id<Cursor> }

Subscriber is Equal

pub data NotSubscribed {}

NotSubscribed is Shown {
  fn text(self) -> Text { "the ring has no such subscriber" }
}

type Cursor { next: Count }

pub type Ring<T: Owned> {
  pub readonly capacity: Capacity,
  // How many events the ring has accepted, which is also the position of the next one.
  pub readonly published: Count = 0,
  events: Deque<T> = Deque(),
  cursors: IdMap<Cursor> = IdMap.new(),
}
  claim @events.size == min(@published, @capacity)

// Makes an empty ring, and allocates the room for all of its events.
pub fn Ring.new(capacity: Capacity) -> Ring<T> {
  var ring = Ring<T> { capacity }
  ring.events.reserve(capacity)
  ring
}

// How many events the ring holds, whether or not they've been read.
pub fn Ring.size(self) -> Size { @events.size }

// The position of the oldest event that's held, or 0 if there's none yet.
fn Ring.oldest(self) -> Count { @published - @events.size }

// Adds an event. If the ring is full, it takes the place of the oldest.
pub fn Ring.publish(edit self, take event: T) {
  if @events.size == @capacity { _ = @events.pop_front() }
  @events.push_back(event)
  @published = @published.checked_add(1) else panic("publishing 2^63 events would take centuries")
}

// Adds a subscriber, under an identifier that this ring has never handed out before.
pub fn Ring.subscribe(edit self, start: Start) -> Subscriber<T> {
  next = match start {
    :next => @published
    :oldest => @oldest()
  }

  Subscriber { id: @cursors.add(Cursor { next }) }
}

// Returns the subscriber's next delivery and moves past it, or returns none if it has caught up.
pub fn Ring.receive<T: Owned + Copy>(edit self, subscriber: Subscriber<T>) -> Delivery<T>?
    fails NotSubscribed {
  oldest = @oldest()
  edit cursor = @cursors.get(subscriber.id) else fail NotSubscribed {}
  if cursor.next < oldest {
    gap = oldest - cursor.next
    cursor.next = oldest
    return :missed(gap)
  }

  event = try @events.get(cursor.next - oldest)
  cursor.next += 1
  :event(event)
}
