// A ring that tasks share through a port, and can wait on. A port's operations can't wait, so each
// of these methods makes its change and wakes whoever that concerns. The waits are in waiting.stet.

part of broadcast

// Make a port from this, as in `shared port Orders = SharedRing<Order>`, or a `locked port` to
// share it between cores. It can't be copied, since the copies would wake each other's tasks.
pub unique port type SharedRing<T: Owned> {
  // A port can't lend what it holds, but it can share a Frozen, whether or not that can be copied.
  ring: Ring<Frozen<T>>,
  // Readers that have caught up wait on this for an event or the end. They wait on their
  // identifier's key too, so that news for one subscriber doesn't wake all the others.
  news: tasks.Notify,
  line: Line,
  // The subscribers whose next event is lent to a handler, or to a read that's copying it. While a
  // handler runs, nobody else reads with its identifier, since the delivery has to stay next in
  // line if the handler fails.
  borrowers: Map<Id<Cursor>, Borrower<T>> = Map(),
}
  // There's room for every admitted publisher, and nobody is left in the queue if there's more.
  claim @ring.has_room_for(@line.admitted_count())
  claim @line.queued_count() == 0 or not @ring.has_room_for(@line.admitted_count() + 1)

  // A lent event is its subscriber's next, apart from a gap of events that were overwritten.
  claim every id, borrower in @borrowers {
    @ring.cursors.get(id) is some(cursor)
      and cursor.next <= borrower.position < @ring.published
      and (cursor.next == borrower.position or borrower.position <= @ring.oldest())
  }

// `position` is that of the event that was lent. A borrower that's stopped by a panic or a limit
// never returns its loan, so a loan also ends with its unit of work.
type Borrower<T: Owned> { unit: tasks.UnitId, position: Count, purpose: Purpose<T> }

// A copy holds nobody up. Another read with that identifier copies the same event, even if it's
// been overwritten since, and the first to finish gets it.
type Purpose<T: Owned> = handler | copying(Frozen<T>)

// Makes an empty ring.
pub fn SharedRing.new(capacity: Capacity, when_full: WhenFull) -> SharedRing<T> uses tasks {
  SharedRing { ring: Ring.new(capacity, when_full), news: tasks.Notify.new(), line: Line.new() }
}

// Each pub method does what Ring's method or field of the same name does.

pub fn SharedRing.capacity(self) -> Capacity { @ring.capacity }

pub fn SharedRing.when_full(self) -> WhenFull { @ring.when_full }

pub fn SharedRing.published(self) -> Count { @ring.published }

pub fn SharedRing.is_closed(self) -> Bool { @ring.is_closed }

pub fn SharedRing.size(self) -> Size { @ring.size() }

pub fn SharedRing.subscriber_count(self) -> Size { @ring.subscriber_count() }

pub fn SharedRing.can_publish(self) -> Bool { @ring.can_publish() }

pub fn SharedRing.publish(edit self, take event: T) fails Closed | Full uses tasks {
  claim fails == not (old self).can_publish() and (fails Closed) == (old self).is_closed()
  claim if fails { identical(self, old self) }

  admitted = @line.admitted_count()
  takes_their_room = admitted > 0 and not @ring.has_room_after(admitted)
  @ring.publish(Frozen.of(event))
  if takes_their_room { @line.limit_admitted(admitted - 1) }
  @news.wake_all()
}

pub fn SharedRing.close(edit self) uses tasks {
  @ring.close()
  @news.wake_all()
  @line.dismiss()
}

pub fn SharedRing.subscribe(edit self, start: Start) -> Subscriber<T> uses tasks {
  subscriber = @ring.subscribe(start)
  take_back_room(edit @line, @ring, subscriber)
  subscriber.recast()
}

pub fn SharedRing.subscribe_at(edit self, position: Int) -> Subscriber<T>
    fails NoSuchPosition | NoLongerHeld uses tasks {
  claim (fails NoSuchPosition) == not (0 <= position <= @published())
  claim (fails NoLongerHeld)
    == (@when_full() == :refuse and 0 <= position < @published() - @capacity())
  claim if fails { identical(self, old self) } else { @position(result) == position }

  subscriber = @ring.subscribe_at(position)
  take_back_room(edit @line, @ring, subscriber)
  subscriber.recast()
}

pub fn SharedRing.unsubscribe(edit self, subscriber: Subscriber<T>) -> Progress? uses tasks {
  progress = try @progress(subscriber)
  @ring.unsubscribe(subscriber.recast())
  @borrowers.swap_remove(subscriber.id)
  subscriber.key.wake_all()
  offer_room(edit @line, @ring)
  progress
}

// It's one operation, so no other task can read between finding the position and leaving.
pub fn SharedRing.leave(edit self, subscriber: Subscriber<T>) -> Departure? uses tasks {
  claim result?.position == (old self).position(subscriber) and @position(subscriber) is none

  position = try @position_of(subscriber)
  Departure { position, progress: try @unsubscribe(subscriber) }
}

pub fn SharedRing.position_of(self, subscriber: Subscriber<T>) -> Count? {
  claim result == @position(subscriber)

  @ring.position_of(subscriber.recast())
}

pub fn SharedRing.progress(self, subscriber: Subscriber<T>) -> Progress? uses tasks {
  var progress = try @ring.progress(subscriber.recast())

  // An event that's been lent isn't missed by being overwritten, unless its borrower then fails.
  if @borrowers.get(subscriber.id) is some(borrower)
      and borrower.position < @ring.oldest()
      and not borrower.unit.has_ended() {
    progress.missed -= 1
    progress.waiting += 1
  }

  progress
}

pub fn SharedRing.is_at_end(self, subscriber: Subscriber<T>) -> Bool fails NotSubscribed {
  @ring.is_at_end(subscriber.recast())
}

pub fn SharedRing.slowest(self) -> Subscriber<T>? { (try @ring.slowest()).recast() }

// An event for a read to copy.
internal data Original<T: Owned> { event: Frozen<T>, position: Count }

// Finds the subscriber's next delivery, or none at the end. It moves past a gap, but only
// `accept_copy` moves past an event, since the caller may run out of memory as it copies that.
internal fn SharedRing.try_receive(
  edit self,
  subscriber: Subscriber<T>,
) -> Try<Delivery<Original<T>>?> fails NotSubscribed uses tasks {
  claim fails == ((old self).position(subscriber) is none)
  claim if succeeds {
    (result is :done(none)) == (old self).has_had_all(subscriber)
  }

  claim if fails or result is not :done(some(:missed(_))) { identical(@ring, old @ring) }

  if @is_at_end(subscriber) { return :done(none) }
  if @cue_to_read(subscriber) is some(cue) { return :blocked(cue) }

  position = @ring.cursors.at(subscriber.id).next
  if @borrowers.get(subscriber.id)?.purpose is some(:copying(event)) {
    return :done(:event(Original { event, position }))
  }

  index = position - @ring.oldest()
  if index < 0 {
    @ring.pass_gap(subscriber.recast(), -index)
    return :done(:missed(-index))
  }

  // A read starts again if its event is overwritten during the copy, so a reader that's a ringful
  // behind could get only gaps. A loan prevents that, but costs too much to make for every read.
  event = @ring.slots[index].event
  if @ring.when_full == :overwrite and @ring.published - position == @ring.capacity {
    @borrowers[subscriber.id] = Borrower {
      unit: tasks.current_unit(),
      position,
      purpose: :copying(event),
    }
  }

  :done(:event(Original { event, position }))
}

// Moves a subscriber past an event that the caller has copied. Returns false if that's no longer
// its next delivery, or a handler has it.
internal fn SharedRing.accept_copy(edit self, subscriber: Subscriber<T>, position: Count) -> Bool
    uses tasks {
  claim if result {
    (old self).position(subscriber) == position and @position(subscriber) == position + 1
  } else {
    identical(@ring, old @ring)
  }

  if position >= @ring.published { panic("only an event that was published can be copied") }
  if @position_of(subscriber) != position { return false }

  // An event that's been overwritten counts as missed, unless it's still on loan.
  var is_held = position >= @ring.oldest()
  if @borrowers.has(subscriber.id) {
    if @cue_to_read(subscriber) is not none { return false }
    if @borrowers.swap_remove(subscriber.id) is not none { is_held = true }
  }

  if not is_held { return false }
  @ring.pass_event(subscriber.recast())
  offer_room(edit @line, @ring)
  true
}

// An event, with the gap before it, which may be 0. They're lent together so that a reader that's
// always behind still gets events. `waiting` counts this event and those after it.
internal data Loan<T: Owned> { gap: Count, event: Frozen<T>, waiting: Count }

// Lends the subscriber's next event, or returns none at the end. The caller has to end the loan.
internal fn SharedRing.try_borrow(edit self, subscriber: Subscriber<T>) -> Try<Loan<T>?>
    fails NotSubscribed uses tasks {
  claim fails == ((old self).position(subscriber) is none)
  claim if succeeds {
    (result is :done(none)) == (old self).has_had_all(subscriber)
  }

  claim identical(@ring, old @ring)
  claim if succeeds and result is :done(some(loan)) and @position(subscriber) is some(from) {
    identical(loan.event, @ring.history[from + loan.gap].event)
      and loan.gap == max(@ring.published - @ring.capacity - from, 0)
  }

  if @is_at_end(subscriber) { return :done(none) }
  if @cue_to_read(subscriber) is some(cue) { return :blocked(cue) }

  next = @ring.cursors.at(subscriber.id).next
  oldest = @ring.oldest()
  position = max(next, oldest)
  @borrowers[subscriber.id] = Borrower { unit: tasks.current_unit(), position, purpose: :handler }
  :done(Loan {
    gap: position - next,
    event: @ring.slots[position - oldest].event,
    waiting: @ring.published - position,
  })
}

// Moves a subscriber past the gap in its loan.
internal fn SharedRing.accept_gap(edit self, subscriber: Subscriber<T>) fails NotSubscribed {
  cursor = @ring.cursor_of(subscriber.recast()) else fail NotSubscribed {}
  borrower = @borrowers.get(subscriber.id) else panic("only a borrower accepts a gap")
  if cursor.next < borrower.position {
    @ring.pass_gap(subscriber.recast(), borrower.position - cursor.next)
  }
}

// Moves a subscriber past the event in its loan, which ends the loan.
internal fn SharedRing.accept_event(edit self, subscriber: Subscriber<T>) fails NotSubscribed
    uses tasks {
  if @ring.cursor_of(subscriber.recast()) is none { fail NotSubscribed {} }
  if not @borrowers.has(subscriber.id) { panic("only a borrower accepts an event") }
  @end_loan(subscriber)
  @ring.pass_event(subscriber.recast())
  offer_room(edit @line, @ring)
}

// Lets other tasks read with this identifier again.
internal fn SharedRing.end_loan(edit self, subscriber: Subscriber<T>) uses tasks {
  @borrowers.swap_remove(subscriber.id)
  subscriber.key.wake_all()
}

// Returns what a subscriber has to wait for, or none if it can read now.
fn SharedRing.cue_to_read(edit self, subscriber: Subscriber<T>) -> Cue? {
  proved require @position(subscriber) is not none

  if @borrowers.get(subscriber.id) is some(borrower) {
    if borrower.unit.has_ended() {
      @borrowers.swap_remove(subscriber.id)
    } else if borrower.purpose is :handler {
      return :key_or_end(subscriber.key, borrower.unit)
    }
  }

  if @ring.cursors.at(subscriber.id).next == @ring.published {
    :either_key(subscriber.key, @news)
  } else {
    none
  }
}

// The answer to one try at a waiting publish. A caller that's blocked is in line until a later try
// publishes, or it calls `leave_line`.
internal type Offer<T> = published | closed(T) | full(T) | blocked(T, Ticket, Cue)

// Publishes if there's room for this event and for everyone ahead in line. The first try has no
// ticket, and gets in line only if the caller will wait.
internal fn SharedRing.try_publish(
  edit self,
  take event: T,
  ticket: Ticket?,
  will_wait: Bool,
) -> Offer<T> uses tasks {
  claim (result is :closed(_)) == old @ring.is_closed
  claim match result {
    :published => @ring.published == old @ring.published + 1
      and identical(@ring.history[old @ring.published].event.value, old event)
    :closed(back) | :full(back) | :blocked(back, _, _) =>
      identical(@ring, old @ring) and identical(back, old event)
  }

  // A try is turned away only if all the room is set aside for others. A newcomer that publishes
  // leaves room for everyone in line, and one that won't wait never gets in line.
  claim if result is :full(_) | :blocked(_, _, _) {
    not @ring.has_room_for(@line.admitted_count() + 1)
  }

  claim if result is :published and ticket is none { @ring.has_room_for(@line.size()) }
  claim if not will_wait { @line.size() <= old @line.size() }

  if @ring.is_closed { return :closed(event) }

  // This may be the publisher that was woken because another was stopped.
  offer_room(edit @line, @ring)

  is_admitted = ticket is some(held) and @line.is_admitted(held)
  if not is_admitted and not @ring.has_room_after(@line.admitted_count()) {
    if not will_wait { return :full(event) }
    own = ticket else @line.join()
    return :blocked(event, own, @cue_to_publish(own))
  }

  if ticket is some(own) { @line.leave(own) }
  @ring.publish(Frozen.of(event)) catch _ { panic("the ring had room") }
  @news.wake_all()
  :published
}

// Nobody can get ahead of a publisher that's alone in line, so it needn't watch for stops.
fn SharedRing.cue_to_publish(self, ticket: Ticket) -> Cue {
  if @line.size() == 1 { :key(ticket.key) } else { :either_key(ticket.key, @line.stopped) }
}

internal fn SharedRing.leave_line(edit self, ticket: Ticket) uses tasks {
  @line.leave(ticket)
  offer_room(edit @line, @ring)
}

// Admits as many waiting publishers as there's room for. Every call that may free room does this.
fn offer_room<T: Owned>(edit line: Line, ring: Ring<T>) {
  proved require ring.has_room_for(line.admitted_count())
  claim ring.has_room_for(line.admitted_count())
  claim line.queued_count() == 0 or not ring.has_room_for(line.admitted_count() + 1)
  claim line.size() <= (old line).size()

  line.drop_stopped()
  queued = line.queued_count()
  for done in 0..queued {
    invariant ring.has_room_for(line.admitted_count()) and line.queued_count() == queued - done

    if not ring.has_room_after(line.admitted_count()) { break }
    line.admit_next()
  }
}

// A new subscriber protects the events from its start, which may leave too little room for the
// publishers that were admitted.
fn take_back_room<T: Owned>(edit line: Line, ring: Ring<T>, subscriber: Subscriber<T>) {
  proved require ring.position(subscriber) is not none

  if ring.when_full == :overwrite { return }
  unread = ring.published - ring.cursors.at(subscriber.id).next
  line.limit_admitted(ring.capacity - unread)
}

// The same identifier, as the ring inside a SharedRing knows it, or the other way around.
fn Subscriber.recast<T, U>(self) -> Subscriber<U> { Subscriber { id: @id, key: @key } }

spec fn SharedRing.position(self, subscriber: Subscriber<T>) -> Int? {
  @ring.position(subscriber.recast())
}

// Whether the ring is closed, and the subscriber is past every event that was published.
spec fn SharedRing.has_had_all(self, subscriber: Subscriber<T>) -> Bool {
  @ring.is_closed and @position(subscriber) == @ring.published
}
