// The steps of a read of a SharedRing. A port can't copy an event for its caller or run a handler,
// so a read is one operation that finds the event, and another that moves past it. The calls in
// waiting.stet do their work between the two.

part of broadcast

// Keeps the event at `position` for a read that's under way, so that it's received even if it's
// overwritten meanwhile. `unit` is the reader's unit of work.
type Reservation<T: Owned> { unit: tasks.UnitId, position: Count, purpose: Purpose<T> }

// While an event is on `loan` to a handler, nobody else reads with that identifier, since the
// delivery has to stay next in line if the handler fails. `copying` holds nobody up. Another read
// copies the same event, and the first to finish gets it.
type Purpose<T: Owned> = loan | copying(Frozen<T>)

// Returns the reservation that's in force for a subscriber. A reader that's stopped by a panic or a
// limit leaves its own behind. That no longer counts, and the next read replaces or removes it.
fn SharedRing.reservation_of(self, subscriber: Subscriber<T>) -> read Reservation<T>? {
  reservation = try @reservations.get(subscriber.id)
  if reservation.unit.has_ended() { none } else { reservation }
}

// Returns what a subscriber has to wait for, or none if it can read now.
fn SharedRing.cue_to_read(self, subscriber: Subscriber<T>) -> Cue? {
  proved require @position(subscriber) is not none

  if @reservation_of(subscriber) is some(reservation) and reservation.purpose is :loan {
    :key_or_end(subscriber.key, reservation.unit)
  } else if @ring.cursors.at(subscriber.id).next == @ring.published {
    :either_key(subscriber.key, @news)
  } else {
    none
  }
}

internal data EventToCopy<T: Owned> { event: Frozen<T>, position: Count }

// Finds the subscriber's next delivery, or none at the end. It moves past a gap, but only
// `accept_copy` moves past an event, since the caller may run out of memory as it copies that.
internal fn SharedRing.begin_receive(
  edit self,
  subscriber: Subscriber<T>,
) -> Try<Delivery<EventToCopy<T>>?> fails NotSubscribed uses tasks {
  claim fails == ((old self).position(subscriber) is none)
  claim if succeeds {
    (result is :done(none)) == (old self).has_had_all(subscriber)
  }

  claim if fails or result is not :done(some(:missed(_))) { identical(@ring, old @ring) }

  if @is_at_end(subscriber) { return :done(none) }
  if @cue_to_read(subscriber) is some(cue) { return :blocked(cue) }

  position = @ring.cursors.at(subscriber.id).next
  if @reservation_of(subscriber)?.purpose is some(:copying(event)) {
    return :done(:event(EventToCopy { event, position }))
  }

  index = position - @ring.oldest()
  if index < 0 {
    @reservations.swap_remove(subscriber.id)  // A stopped reader may have left one in the gap.
    @ring.pass_gap(subscriber.recast(), -index)
    return :done(:missed(-index))
  }

  // A read starts again if its event is overwritten during the copy, so a reader that's a ringful
  // behind could get only gaps. Reserving it prevents that, but costs too much for every read.
  event = @ring.slots[index].event
  if @ring.when_full == :overwrite and @ring.published - position == @ring.capacity {
    @reservations[subscriber.id] = Reservation {
      unit: tasks.current_unit(),
      position,
      purpose: :copying(event),
    }
  }

  :done(:event(EventToCopy { event, position }))
}

// Moves a subscriber past an event that the caller has copied. Returns false if that's no longer
// its next delivery, or a handler has it.
internal fn SharedRing.accept_copy(edit self, subscriber: Subscriber<T>, position: Count) -> Bool
    uses tasks {
  claim if result {
    (old self).position(subscriber) == position and @position(subscriber) == position + 1
  } else {
    identical(@ring, old @ring)
  }

  if position >= @ring.published { panic("only an event that was published can be copied") }
  if @position_of(subscriber) != position { return false }

  match @reservation_of(subscriber)?.purpose {
    some(:loan) => return false
    some(:copying(_)) => {}
    none => if position < @ring.oldest() { return false }  // It was overwritten, so it's missed.
  }

  @reservations.swap_remove(subscriber.id)
  @ring.pass_event(subscriber.recast())
  offer_room(edit @line, @ring)
  true
}

// An event, with the gap before it, which may be 0. They're lent together so that a reader that's
// always behind still gets events. `waiting` counts this event and those after it.
//
// Every loan goes to `lend`, which ends it. It can't be copied, so it can't go there twice.
internal unique type Loan<T: Owned> { gap: Count, event: Frozen<T>, waiting: Count }

// Lends the subscriber's next event, or returns none at the end.
internal fn SharedRing.try_borrow(edit self, subscriber: Subscriber<T>) -> Try<Loan<T>?>
    fails NotSubscribed uses tasks {
  claim fails == ((old self).position(subscriber) is none)
  claim if succeeds {
    (result is :done(none)) == (old self).has_had_all(subscriber)
  }

  claim identical(@ring, old @ring)
  claim if succeeds and result is :done(some(loan)) and @position(subscriber) is some(from) {
    identical(loan.event, @ring.history[from + loan.gap].event)
      and loan.gap == max(@ring.published - @ring.capacity - from, 0)
  }

  if @is_at_end(subscriber) { return :done(none) }
  if @cue_to_read(subscriber) is some(cue) { return :blocked(cue) }

  next = @ring.cursors.at(subscriber.id).next
  oldest = @ring.oldest()
  position = max(next, oldest)
  @reservations[subscriber.id] = Reservation {
    unit: tasks.current_unit(),
    position,
    purpose: :loan,
  }

  :done(Loan {
    gap: position - next,
    event: @ring.slots[position - oldest].event,
    waiting: @ring.published - position,
  })
}

// Moves a subscriber past the gap in its loan.
internal fn SharedRing.accept_gap(edit self, subscriber: Subscriber<T>) fails NotSubscribed {
  cursor = @ring.cursor_of(subscriber.recast()) else fail NotSubscribed {}
  reservation = @reservations.get(subscriber.id) else panic("only a borrower accepts a gap")
  if cursor.next < reservation.position {
    @ring.pass_gap(subscriber.recast(), reservation.position - cursor.next)
  }
}

// What becomes of a lent event when its loan ends.
internal type LoanOutcome = received | unread

// Lets other tasks read with this identifier again. If the event was received, this also moves
// the subscriber past it, or fails if that has left.
internal fn SharedRing.end_loan(edit self, subscriber: Subscriber<T>, outcome: LoanOutcome)
    fails NotSubscribed uses tasks {
  was_lent = @reservations.swap_remove(subscriber.id) is not none
  subscriber.key.wake_all()
  if outcome == :unread { return }

  if @ring.cursor_of(subscriber.recast()) is none { fail NotSubscribed {} }
  if not was_lent { panic("only a borrower accepts an event") }
  @ring.pass_event(subscriber.recast())
  offer_room(edit @line, @ring)
}
