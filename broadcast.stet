// A bounded ring of events that any number of subscribers read at their own pace.
//
// Events are numbered from 0 in the order they're published, and that number is an event's
// position. The ring holds the newest events, and a subscriber's cursor is the position of the next
// one that it wants.

pub module

part shared_ring, shared_reads, turns, waiting

import idmap { Id, IdMap }
import tasks
import ./line { Line, Ticket }

pub type Capacity = Size where it >= 1

// A number of events, or a position. A busy ring could outgrow a Size, so this has all of an Int's
// room.
pub type Count = Int where it >= 0

// What a full ring does with a new event. `overwrite` always displaces the oldest event, and
// `refuse` does so only once no subscriber is waiting for it.
pub type WhenFull = overwrite | refuse

// Where a new subscriber begins: with the next event to be published, or the oldest still held.
pub type Start = next | oldest

// What a subscriber gets: an event, or the number of events that were overwritten before it could
// read them.
pub type Delivery<T> = event(T) | missed(Count)

// How far a subscriber has got. `start` is the position of its first event, and the other three add
// up to everything published since then. An event counts as missed as soon as it's overwritten,
// even if the gap hasn't been reported yet.
pub data Progress { start: Count, received: Count, missed: Count, waiting: Count }

// Where a subscriber stopped. Its counts don't give its position, since they include a gap that it
// hasn't been told of.
pub data Departure { position: Count, progress: Progress }

// Identifies a subscriber of one ring. Every ring hands out the same ids, so the cursor that an id
// finds has to have the same key too.
pub type Subscriber<T> { id: Id<Cursor>, key: SubscriberKey }

Subscriber is Equal

// A refused publish. It doesn't hold the event, because a function can't fail with two types from
// one generic declaration, and so couldn't publish to rings of two event types.
pub data Full {}

Full is Shown {
  fn text(self) -> Text {
    "the ring is full, and a subscriber hasn't read its oldest event"
  }
}

// A publish that's refused because the ring is closed, whether or not it's also full.
pub data Closed {}

Closed is Shown {
  fn text(self) -> Text { "the ring is closed" }
}

// A join that's refused because its position is negative, or beyond the number published.
pub data NoSuchPosition {}

NoSuchPosition is Shown {
  fn text(self) -> Text {
    "the position is negative, or beyond the number of events published"
  }
}

// A join that a refusing ring turns down, because the subscriber would miss events.
pub data NoLongerHeld {}

NoLongerHeld is Shown {
  fn text(self) -> Text { "the ring no longer holds the event at that position" }
}

pub data NotSubscribed {}

NotSubscribed is Shown {
  fn text(self) -> Text { "the ring has no such subscriber" }
}

// No two calls of `Notify.new` return the same value, in any ring or on any core. A SharedRing's
// waiting readers are woken on it too.
type SubscriberKey = tasks.Notify

// Of the events in `start..next`, `skipped` were reported as missed, and the rest were received.
type Cursor { key: SubscriberKey, start: Count, next: Count, skipped: Count = 0 }

// `cursor_count` is how many cursors point at this event. No cursor in a refusing ring is behind
// the oldest event, so that event's count says whether anyone still needs it, with no search for
// the slowest reader.
type Slot<T: Owned> { event: T, cursor_count: Size }

// An event in a ring's history. Without a record around it, a proof would lose the size limit of an
// event that's a Text or a List.
pub data Entry<T: Owned> { event: T }

pub type Ring<T: Owned> {
  pub readonly capacity: Capacity,
  pub readonly when_full: WhenFull,
  // How many events the ring has accepted, which is also the position of the next one.
  pub readonly published: Count = 0,
  pub readonly is_closed: Bool = false,
  slots: Deque<Slot<T>> = Deque(),
  cursors: IdMap<Cursor> = IdMap.new(),
  // How many cursors point at the event that hasn't been published yet.
  caught_up_count: Size = 0,
  // Every event that was ever accepted. It's only for the claims, and takes no memory.
  pub readonly history: ProofOnly<List<Entry<T>>> = proof_only([]),
}
  // The ring holds the newest events that fit, and no others.
  claim @history.size == @published and @slots.size == min(@published, @capacity)
  claim every index, slot in @slots {
    identical(slot.event, @history[@published - @slots.size + index].event)
  }

  claim every cursor in @cursors.values {
    cursor.start + cursor.skipped <= cursor.next <= @published
  }

  // The counts agree with the cursors.
  claim @caught_up_count == cursors_at(@cursors.values, @published)
  claim every index, slot in @slots {
    slot.cursor_count == cursors_at(@cursors.values, @published - @slots.size + index)
  }

  // A refusing ring has had no gaps, and still holds the next event of every subscriber.
  claim if @when_full == :refuse {
    every cursor in @cursors.values {
      cursor.skipped == 0 and cursor.next >= @published - @slots.size
    }
  }

  // These hold for any method that's added later, too.
  claim every pub method { @capacity == old @capacity and @when_full == old @when_full }
  claim every pub method except [publish] { identical(@history, old @history) }
  claim every pub method except [close] { @is_closed == old @is_closed }
  claim every pub method except [subscribe, subscribe_at, unsubscribe, leave] {
    @subscriber_count() == (old self).subscriber_count()
  }

// Makes an empty ring, and allocates the room for all of its events.
pub fn Ring.new(capacity: Capacity, when_full: WhenFull) -> Ring<T> {
  claim result.capacity == capacity and result.when_full == when_full
  claim result.published == 0 and result.subscriber_count() == 0 and not result.is_closed

  var ring = Ring<T> { capacity, when_full }
  ring.slots.reserve(capacity)
  ring
}

// How many events the ring holds, whether or not they've been read.
pub fn Ring.size(self) -> Size {
  claim result == min(@published, @capacity)

  @slots.size
}

pub fn Ring.subscriber_count(self) -> Size { @cursors.size() }

// The position of the oldest event that's held, or 0 if there's none yet.
fn Ring.oldest(self) -> Count {
  claim result == max(@published - @capacity, 0)

  @published - @slots.size
}

// Returns a subscriber's cursor, or none if it has left or belongs to another ring.
fn Ring.cursor_of(self, subscriber: Subscriber<T>) -> Cursor? {
  claim result == @place(subscriber)

  cursor = try @cursors.get(subscriber.id)
  if cursor.key == subscriber.key { cursor } else { none }
}

// Whether `publish` would accept an event now. Ask first if the event can't be copied or made
// again, since a refused one is dropped.
pub fn Ring.can_publish(self) -> Bool {
  claim result == not (@is_closed or (@when_full == :refuse and @has_unread_ringful()))

  not @is_closed
    and (@when_full == :overwrite or @slots.size < @capacity or @slots[0].cursor_count == 0)
}

// Adds an event. If the ring is full, it takes the place of the oldest, or is refused.
pub fn Ring.publish(edit self, take event: T) fails Closed | Full {
  claim fails == not (old self).can_publish()
  claim (fails Closed) == old @is_closed
  claim if fails { identical(self, old self) }
  claim if succeeds {
    identical(@history, old @history + [Entry { event: old event }])
  }

  claim identical(@cursors, old @cursors)

  if @is_closed { fail Closed {} }
  if not @can_publish() { fail Full {} }

  @published = @published.checked_add(1) else panic("publishing 2^63 events would take centuries")
  @history = proof_only(@history + [Entry { event }])
  if @slots.size == @capacity { _ = @slots.pop_front() }
  @slots.push_back(Slot { event, cursor_count: @caught_up_count })
  @caught_up_count = 0
}

// Refuses every later publish. Subscribers can still read what the ring holds, join and leave.
pub fn Ring.close(edit self) {
  claim @is_closed and identical(@cursors, old @cursors)
  claim if old @is_closed { identical(self, old self) }

  @is_closed = true
}

// Adds a subscriber, under an identifier that no ring has handed out before.
pub fn Ring.subscribe(edit self, start: Start) -> Subscriber<T> uses tasks {
  claim (old self).progress(result) is none
  claim @progress(result) is some(progress)
    and progress.received == 0
    and progress.missed == 0
    and progress.waiting == if start == :oldest { min(@published, @capacity) } else { 0 }
  claim @position(result) == @progress(result)?.start
  claim @changed_only(result, old self)
  claim @subscriber_count() == (old self).subscriber_count() + 1

  // A plain ring uses its grant of tasks only for the key.
  claim never uses tasks except [tasks.Notify.new]

  @add_cursor(@starting_position(start))
}

fn Ring.starting_position(self, start: Start) -> Count {
  match start {
    :next => @published
    :oldest => @oldest()
  }
}

// Adds a subscriber that starts at a position, such as one from `leave`. If the event there is no
// longer held, an overwriting ring reports a gap first, and a refusing one refuses the join.
pub fn Ring.subscribe_at(edit self, position: Int) -> Subscriber<T>
    fails NoSuchPosition | NoLongerHeld uses tasks {
  claim (fails NoSuchPosition) == not (0 <= position <= @published)
  claim (fails NoLongerHeld) == (@when_full == :refuse and 0 <= position < @published - @capacity)
  claim if fails { identical(self, old self) }
  claim if succeeds {
    (old self).progress(result) is none
      and @position(result) == position
      and @progress(result) is some(progress)
      and progress.start == position
      and progress.received == 0
      and progress.waiting == min(@published - position, @capacity)
  }

  claim if succeeds { @changed_only(result, old self) }
  claim @subscriber_count() == (old self).subscriber_count() + Int(succeeds)
  claim never uses tasks except [tasks.Notify.new]

  if position < 0 or position > @published { fail NoSuchPosition {} }
  if @when_full == :refuse and position < @oldest() { fail NoLongerHeld {} }
  @add_cursor(position)
}

fn Ring.add_cursor(edit self, start: Count) -> Subscriber<T> {
  proved require start <= @published and (@when_full == :overwrite or start >= @oldest())

  index = start - @oldest()
  count_arrival(edit @slots, edit @caught_up_count, index)
  key = SubscriberKey.new()
  Subscriber { id: @cursors.add(Cursor { key, start, next: start }), key }
}

// Removes a subscriber, so that no event is kept for it. Returns its final progress, or none if it
// wasn't subscribed.
pub fn Ring.unsubscribe(edit self, subscriber: Subscriber<T>) -> ignorable Progress? {
  claim result == (old self).progress(subscriber) and @progress(subscriber) is none
  claim @changed_only(subscriber, old self)
  claim @subscriber_count() == (old self).subscriber_count() - Int(result is not none)
  claim if result is none { identical(self, old self) }

  progress = try @progress(subscriber)
  oldest = @oldest()
  index = remove_cursor(edit @cursors, subscriber.id).next - oldest
  count_departure(edit @slots, edit @caught_up_count, index)
  progress
}

// Unsubscribes, and also returns the position to resume from.
pub fn Ring.leave(edit self, subscriber: Subscriber<T>) -> Departure? {
  claim result?.position == (old self).position(subscriber)
  claim result?.progress == (old self).progress(subscriber) and @progress(subscriber) is none
  claim @changed_only(subscriber, old self)
  claim @subscriber_count() == (old self).subscriber_count() - Int(result is not none)
  claim if result is none { identical(self, old self) }

  position = try @position_of(subscriber)
  Departure { position, progress: try @unsubscribe(subscriber) }
}

// Returns the position of the first event that a subscriber has neither received nor been told it
// missed, or none if it isn't subscribed.
pub fn Ring.position_of(self, subscriber: Subscriber<T>) -> Count? {
  claim result == @position(subscriber)

  @cursor_of(subscriber)?.next
}

// Returns a subscriber's counts, or none if it isn't subscribed.
pub fn Ring.progress(self, subscriber: Subscriber<T>) -> Progress? {
  claim (result is none) == (@position(subscriber) is none)
  claim if result is some(progress) {
    progress.received + progress.missed + progress.waiting == @published - progress.start
  }

  claim if @when_full == :refuse and result is some(progress) { progress.missed == 0 }

  cursor = try @cursor_of(subscriber)
  first_waiting = max(cursor.next, @oldest())
  Progress {
    start: cursor.start,
    received: cursor.next - cursor.start - cursor.skipped,
    missed: cursor.skipped + (first_waiting - cursor.next),
    waiting: @published - first_waiting,
  }
}

// Whether the ring is closed and the subscriber has had every delivery, so that no more will come.
pub fn Ring.is_at_end(self, subscriber: Subscriber<T>) -> Bool fails NotSubscribed {
  claim fails == (@position(subscriber) is none)
  claim if succeeds {
    result == (@is_closed and @position(subscriber) == @published)
  }

  cursor = @cursor_of(subscriber) else fail NotSubscribed {}
  @is_closed and cursor.next == @published
}

// Returns a subscriber that's furthest behind, or none if there are no subscribers. After a refused
// publish, that's one of those that are in the way. It looks at every subscriber.
pub fn Ring.slowest(self) -> Subscriber<T>? {
  claim (result is none) == (@subscriber_count() == 0)
  claim if result is some(slowest) {
    @position(slowest) is some(position)
      and every cursor in @cursors.values { position <= cursor.next }
  }

  index = try @cursors.values.find_min_by(cursor => cursor.next)
  Subscriber { id: @cursors.id_at(index), key: @cursors.values[index].key }
}

// Returns the subscriber's next delivery without moving past it or copying its event, or returns
// none if it has caught up.
pub fn Ring.peek(self, subscriber: Subscriber<T>) -> Delivery<read T>? fails NotSubscribed {
  claim fails == (@position(subscriber) is none)
  claim if succeeds and @position(subscriber) is some(position) {
    match result {
      some(:event(event)) => identical(event, @history[position].event)
      some(:missed(gap)) => gap > 0 and position + gap == @published - @capacity
      none => position == @published
    }
  }

  cursor = @cursor_of(subscriber) else fail NotSubscribed {}
  index = cursor.next - @oldest()
  if index < 0 { return :missed(-index) }
  :event((try @slots.get(index)).event)
}

// Returns the subscriber's next delivery and moves past it, or returns none if it has caught up.
pub fn Ring.receive<T: Owned + Copy>(edit self, subscriber: Subscriber<T>) -> Delivery<T>?
    fails NotSubscribed {
  claim fails == ((old self).position(subscriber) is none)
  claim if fails { identical(self, old self) }
  claim @changed_only(subscriber, old self)
  claim if succeeds
      and (old self).position(subscriber) is some(from)
      and @position(subscriber) is some(to) {
    match result {
      some(:event(event)) => to == from + 1 and identical(event, @history[from].event)
      some(:missed(gap)) => gap > 0 and to == from + gap and to == @published - @capacity
      none => to == from and from == @published
    }
  }

  delivery: Delivery<T> = match try @peek(subscriber) {
    :event(event) => :event(event)
    :missed(gap) => :missed(gap)
  }

  if delivery is :missed(gap) { @pass_gap(subscriber, gap) } else { @pass_event(subscriber) }
  delivery
}

// Lends `visit` each of the subscriber's deliveries, until it has caught up or has had `max_events`
// events. A gap doesn't count toward that limit, so a reader that's always behind still gets
// events. If `visit` fails, so does this call, and that delivery stays next in line.
pub fn Ring.drain<T: Owned, E>(
  edit self,
  subscriber: Subscriber<T>,
  visit: fn(Delivery<read T>) fails E,
  max_events: Count = Int.max_value(),
) fails NotSubscribed | E {
  claim (fails NotSubscribed) == ((old self).position(subscriber) is none)
  claim if fails NotSubscribed(_) { identical(self, old self) }
  claim @changed_only(subscriber, old self)
  claim if succeeds {
    (old self).progress(subscriber) is some(before)
      and @progress(subscriber) is some(after)
      and after.received == before.received + min(max_events, before.waiting)
  }

  // Nothing can be published during this call, so a gap can only come first.
  if @peek(subscriber) is some(:missed(gap)) and max_events > 0 {
    visit(:missed(gap))
    @pass_gap(subscriber, gap)
  }

  for event_count in 0..max_events {
    invariant @changed_only(subscriber, old self)
    invariant @subscriber_count() == (old self).subscriber_count()
    invariant max_events == 0 or @position(subscriber) is some(position) and position >= @oldest()
    invariant if (old self).progress(subscriber) is some(before) {
      @progress(subscriber) is some(now)
        and now.received == before.received + event_count
        and now.waiting == before.waiting - event_count
    }

    visit(@peek(subscriber) else break)
    @pass_event(subscriber)
  }
}

// Moves a subscriber past a gap that was reported. In a SharedRing, more events may have been
// overwritten since, and those are left for the next gap.
fn Ring.pass_gap(edit self, subscriber: Subscriber<T>, gap: Count) {
  proved require gap > 0 and @position(subscriber) is some(position) and position + gap <= @oldest()

  oldest = @oldest()
  edit cursor = @cursors.at(subscriber.id)
  cursor.skipped += gap
  cursor.next += gap
  if cursor.next == oldest { count_arrival(edit @slots, edit @caught_up_count, 0) }
}

// Moves a subscriber past an event that it was given. In a SharedRing, that may have been
// overwritten since, and it still counts as received.
fn Ring.pass_event(edit self, subscriber: Subscriber<T>) {
  proved require @position(subscriber) is some(position) and position < @published

  oldest = @oldest()
  edit cursor = @cursors.at(subscriber.id)
  index = cursor.next - oldest
  cursor.next += 1
  count_departure(edit @slots, edit @caught_up_count, index)
  count_arrival(edit @slots, edit @caught_up_count, index + 1)
}

// These two count a cursor in and out, at an index into the slots or just past their end. One
// that's behind the oldest event has a negative index, and isn't in any count. They take fields and
// not the ring, since its claims don't hold while a cursor is being moved.

fn count_arrival<T: Owned>(edit slots: Deque<Slot<T>>, edit caught_up_count: Size, index: Int) {
  proved require index <= slots.size

  if index < 0 { return }
  if index < slots.size { slots[index].cursor_count += 1 } else { caught_up_count += 1 }
}

fn count_departure<T: Owned>(edit slots: Deque<Slot<T>>, edit caught_up_count: Size, index: Int) {
  proved require index < 0
    or (if index < slots.size { slots[index].cursor_count } else { caught_up_count }) > 0

  if index < 0 { return }
  if index < slots.size { slots[index].cursor_count -= 1 } else { caught_up_count -= 1 }
}

// These claims say what a removal does to the cursors as a whole. Working that out inside
// `unsubscribe` takes a longer search than an importer's release allows.
fn remove_cursor(edit cursors: IdMap<Cursor>, id: Id<Cursor>) -> Cursor {
  proved require cursors.has(id)
  claim result == (old cursors).get(id)
  claim every cursor in cursors.values { (old cursors).values.has(cursor) }
  claim every position: Int {
    cursors_at(cursors.values, position)
      == cursors_at(old cursors.values, position) - Int(position == result.next)
  }

  cursors.remove(id) else never
}

// The claims above are written in terms of these definitions, which are never compiled.

// The position of the first event that a subscriber has neither received nor been told it missed.
pub spec fn Ring.position(self, subscriber: Subscriber<T>) -> Int? { @place(subscriber)?.next }

// The cursor that was made for this very identifier, if the ring still has it.
spec fn Ring.place(self, subscriber: Subscriber<T>) -> Cursor? {
  if @cursors.get(subscriber.id) is some(cursor) and cursor.key == subscriber.key {
    cursor
  } else {
    none
  }
}

// Whether some subscriber has as many events left to read as the ring can hold.
pub spec fn Ring.has_unread_ringful(self) -> Bool {
  any cursor in @cursors.values { @published - cursor.next >= @capacity }
}

// Whether an open ring would accept this many events in a row, with no reads between them.
spec fn Ring.has_room_for(self, count: Int) -> Bool {
  @when_full == :overwrite
    or every cursor in @cursors.values { @published + count - cursor.next <= @capacity }
}

// Whether the events, the settings and all the other subscribers are as they were before.
pub spec fn Ring.changed_only(self, subscriber: Subscriber<T>, before: Ring<T>) -> Bool {
  identical(@history, before.history)
    and @capacity == before.capacity
    and @when_full == before.when_full
    and @is_closed == before.is_closed
    and every other: Subscriber<T> { other == subscriber or @place(other) == before.place(other) }
}

spec fn cursors_at(cursors: [Cursor], position: Int) -> Int {
  cursors.count(cursor => cursor.next == position)
}
