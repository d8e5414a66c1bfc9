// How a SharedRing shares its room among the publishers that wait for it. The line in line.stet
// keeps their order, and this decides how many of them there's room for.

part of broadcast

// The answer to one try at a waiting publish. A caller that's blocked is in line until a later try
// publishes, or it calls `leave_line`.
internal type Offer<T> = published | closed(T) | full(T) | blocked(T, Ticket, Cue)

// Publishes if there's room for this event and for everyone ahead in line. The first try has no
// ticket, and gets in line only if the caller will wait.
internal fn SharedRing.try_publish(
  edit self,
  take event: T,
  ticket: Ticket?,
  will_wait: Bool,
) -> Offer<T> uses tasks {
  claim (result is :closed(_)) == old @ring.is_closed
  claim match result {
    :published => @ring.published == old @ring.published + 1
      and identical(@ring.history[old @ring.published].event.value, old event)
    :closed(back) | :full(back) | :blocked(back, _, _) =>
      identical(@ring, old @ring) and identical(back, old event)
  }

  // A try is turned away only if all the room is set aside for others. A newcomer that publishes
  // leaves room for everyone in line, and one that won't wait never gets in line.
  claim if result is :full(_) | :blocked(_, _, _) {
    not @ring.has_room_for(@line.admitted_count() + 1)
  }

  claim if result is :published and ticket is none { @ring.has_room_for(@line.size()) }
  claim if not will_wait { @line.size() <= old @line.size() }

  if @ring.is_closed { return :closed(event) }

  // This may be the publisher that was woken because another was stopped.
  offer_room(edit @line, @ring)

  is_admitted = ticket is some(own) and @line.is_admitted(own)
  if not is_admitted and not @ring.has_spare_room(set_aside: @line.admitted_count()) {
    if not will_wait { return :full(event) }
    own = ticket else @line.join()
    return :blocked(event, own, @cue_to_publish(own))
  }

  if ticket is some(own) { @line.leave(own) }
  @ring.publish(Frozen.of(event)) catch _ { panic("the ring had room") }
  @news.wake_all()
  :published
}

// Nobody can get ahead of a publisher that's alone in line, so it needn't watch for stops.
fn SharedRing.cue_to_publish(self, ticket: Ticket) -> Cue {
  if @line.size() == 1 { :key(ticket.key) } else { :either_key(ticket.key, @line.stopped) }
}

internal fn SharedRing.leave_line(edit self, ticket: Ticket) uses tasks {
  @line.leave(ticket)
  offer_room(edit @line, @ring)
}

// `offer_room` and `take_back_room` restore a SharedRing's claims about room, after a change has
// broken them. They can't be its methods, since those can only be called while its claims hold.

// Admits as many waiting publishers as there's room for. Every call that may free room does this.
fn offer_room<T: Owned>(edit line: Line, ring: Ring<T>) {
  proved require ring.has_room_for(line.admitted_count())
  claim ring.has_room_for(line.admitted_count())
  claim line.queued_count() == 0 or not ring.has_room_for(line.admitted_count() + 1)
  claim line.size() <= (old line).size()

  line.drop_stopped()
  queued = line.queued_count()
  for done in 0..queued {
    invariant ring.has_room_for(line.admitted_count()) and line.queued_count() == queued - done

    if not ring.has_spare_room(set_aside: line.admitted_count()) { break }
    line.admit_next()
  }
}

// Sends admitted publishers back to the queue if their room is gone. Every call that may take their
// room does this, and says how many of them it has surely left room for. It's inline so that a
// publish with nobody waiting doesn't pay for a call.
inline fn take_back_room<T: Owned>(edit line: Line, ring: Ring<T>, safe_count: Size) {
  proved require ring.has_room_for(min(safe_count, line.admitted_count()))

  if safe_count < line.admitted_count() and not ring.has_spare_room(set_aside: safe_count) {
    line.limit_admitted(safe_count)
  }
}

// Whether any room is left once some is set aside for that many events. The caller knows that those
// fit, so this only has to look at the event that one more would displace.
fn Ring.has_spare_room(self, set_aside: Size) -> Bool {
  proved require @has_room_for(set_aside)
  claim result == @has_room_for(set_aside + 1)

  index = set_aside - (@capacity - @slots.size)
  if @when_full == :overwrite or index < 0 or index > @slots.size { return true }
  (if index == @slots.size { @caught_up_count } else { @slots[index].cursor_count }) == 0
}

// How many events can be published without displacing the one at a position.
fn Ring.room_before_displacing(self, position: Count) -> Size {
  proved require position <= @published

  max(@capacity - (@published - position), 0)
}
