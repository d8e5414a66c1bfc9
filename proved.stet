// This file is only here for its proofs, and the package's users can't import it.

// This covers broadcast.stet too. It can't go there, since every importer's release would then have
// to prove the ring's guards again, and those rest on claims that an importer's release may skip.
must only panic explicitly

import ./broadcast { Count, NoLongerHeld, Progress, Ring, Start, Subscriber }

pub type Call =
  | publish(Text)
  | subscribe(Start)
  | subscribe_at(Int)
  | unsubscribe(Subscriber<Text>)
  | leave(Subscriber<Text>)
  | receive(Subscriber<Text>)
  | drain(Subscriber<Text>, Count)
  | close
  | is_at_end

// What one subscriber saw for itself. `seen` has each event that it got, and a none for each that
// it was told it had missed. `was_told_end` says whether `is_at_end` ever said yes.
pub data Transcript { reader: Subscriber<Text>, start: Int, seen: List<Text?>, was_told_end: Bool }

// Follows a new subscriber through any calls, by it or by others, for as long as it's subscribed.
pub fn follow(edit ring: Ring<Text>, start: Start, calls: [Call]) -> Transcript {
  spec replayed = if start == :oldest { (old ring).size() } else { 0 }

  claim succeeds and result.start == old ring.published - replayed
  claim succeeds and is_in_order(result.seen, result.start, ring)
  claim succeeds and counts_agree(result.seen, result.start, result.reader, ring)
  claim if old ring.when_full == :refuse { succeeds and not result.seen.has(none) }

  // Whenever the subscriber was told of the end, no event was still to come.
  claim if succeeds and result.was_told_end { result.start + result.seen.size == ring.published }

  first = ring.published - if start == :oldest { ring.size() } else { 0 }
  reader = ring.subscribe(start)
  transcribe(edit ring, reader, first, calls)
}

// The same, for a subscriber that joins at a position.
pub fn follow_from(edit ring: Ring<Text>, position: Int, calls: [Call]) -> Transcript {
  claim fails == not can_start_at(old ring, position)
  claim if succeeds {
    result.start == position and is_in_order(result.seen, position, ring)
  }

  claim if succeeds { counts_agree(result.seen, position, result.reader, ring) }
  claim if succeeds and old ring.when_full == :refuse { not result.seen.has(none) }
  claim if succeeds and result.was_told_end { position + result.seen.size == ring.published }

  reader = ring.subscribe_at(position)
  transcribe(edit ring, reader, position, calls)
}

// Follows a subscriber that reads, leaves, stays away while others make calls, and resumes from the
// position that it was given. Returns all that it saw, under both identifiers. It may have started
// by resuming too.
pub fn follow_across_break(
  edit ring: Ring<Text>,
  start: Int,
  before: [Call],
  away: [Call],
  after: [Call],
) -> List<Text?> {
  claim if succeeds { is_in_order(result, start, ring) }

  // Only a refusing ring that has moved on can turn the reader away.
  claim if can_start_at(old ring, start) and fails {
    fails NoLongerHeld(_) and ring.when_full == :refuse and ring.published - start > ring.capacity
  }

  early = follow_from(edit ring, start, before)
  departure = ring.leave(early.reader) else never
  for call in away {
    // What the reader saw before it left is still in the ring's history, just where it was.
    invariant is_in_order(early.seen, start, ring)

    call_unobserved(edit ring, call) catch _ {}
  }

  late = follow_from(edit ring, departure.position, after)
  early.seen + late.seen
}

fn call_unobserved(edit ring: Ring<Text>, call: Call) {
  claim keeps_history(ring, old ring)

  match call {
    :publish(event) => ring.publish(event)
    :subscribe(start) => _ = ring.subscribe(start)
    :subscribe_at(position) => _ = ring.subscribe_at(position)
    :unsubscribe(other) => ring.unsubscribe(other)
    :leave(other) => _ = ring.leave(other)
    :receive(other) => _ = ring.receive(other)
    :drain(other, limit) => ring.drain(other, _ => {}, limit)
    :close => ring.close()
    :is_at_end => {}
  }
}

// Makes the calls, and records what a subscriber that has just joined at `first` is given.
fn transcribe(
  edit ring: Ring<Text>,
  reader: Subscriber<Text>,
  first: Int,
  calls: [Call],
) -> Transcript {
  proved require is_faithful([], first, reader, ring)
  claim succeeds and result.reader == reader and result.start == first
  claim succeeds and is_faithful(result.seen, first, reader, ring)
  claim if succeeds and result.was_told_end { first + result.seen.size == ring.published }
  claim keeps_history(ring, old ring)

  var seen = List<Text?>(), was_told_end = false
  for call in calls {
    invariant is_faithful(seen, first, reader, ring)
    invariant keeps_history(ring, old ring)
    invariant if was_told_end { ring.is_closed and first + seen.size == ring.published }

    match call {
      :publish(event) => ring.publish(event) catch _ { continue }
      :subscribe(other_start) => _ = ring.subscribe(other_start)
      :subscribe_at(position) => _ = ring.subscribe_at(position) catch _ { continue }
      :unsubscribe(other) => if other != reader { ring.unsubscribe(other) }
      :leave(other) => if other != reader { _ = ring.leave(other) }
      :receive(other) if other != reader => _ = ring.receive(other) catch _ { continue }
      :receive(_) => match ring.receive(reader) {
        some(:event(event)) => seen.push(event)
        some(:missed(gap)) => seen.grow_by(gap, none)
        none => {}
      }
      :drain(other, limit) if other != reader => ring.drain(other, _ => {}, limit) catch _ {
        continue
      }
      :drain(_, limit) => ring.drain(reader, delivery => {
        invariant is_faithful(seen, first, reader, ring)

        match delivery {
          :event(event) => seen.push(event)
          :missed(gap) => seen.grow_by(gap, none)
        }
      }, limit)
      :close => ring.close()
      :is_at_end => if ring.is_at_end(reader) { was_told_end = true }
    }
  }

  Transcript { reader, start: first, seen, was_told_end }
}

// A drain with no limit hands over every waiting event, after any gap, and leaves nothing behind.
// Returns how many events the handler got.
pub fn drain_all(edit ring: Ring<Text>, reader: Subscriber<Text>) -> Count {
  spec before = (old ring).progress(reader)

  claim fails == (before is none)
  claim if succeeds {
    result == before?.waiting and ring.position(reader) == ring.published
  }

  var event_count: Count = 0
  ring.drain(reader, delivery => {
    invariant if before is some(was) {
      ring.progress(reader) is some(now) and now.received == was.received + event_count
    }

    if delivery is :event(_) { event_count += 1 }
  })

  event_count
}

// How a drain went, by its handler's own account. `received` counts the events that it accepted,
// and `handled` adds those in the gaps that it accepted.
pub data Attempt {
  received: Count = 0,
  handled: Count = 0,
  has_declined: Bool = false,
  has_failed: Bool = false,
}

data Declined {}

// Drains with a handler that accepts `patience` deliveries and fails on the next.
pub fn drain_impatiently(
  edit ring: Ring<Text>,
  reader: Subscriber<Text>,
  limit: Count,
  patience: Count,
) -> Attempt {
  spec from = (old ring).position(reader)
  spec before = (old ring).progress(reader)

  // The reader has moved past just what the handler accepted, so what it declined is next in line.
  claim if from is some(start) { ring.position(reader) == start + result.handled }
  claim result.has_failed == (result.has_declined or from is none)

  // A failure doesn't disturb the reader's counts.
  claim if before is some(was) { has_received(ring, reader, was, result.received) }

  var attempt = Attempt {}, left = patience
  ring.drain(reader, delivery => {
    // The subscriber has moved past just what the handler has accepted so far.
    invariant if from is some(start) { ring.position(reader) == start + attempt.handled }
    invariant if before is some(was) { has_received(ring, reader, was, attempt.received) }

    if left == 0 {
      attempt.has_declined = true
      fail Declined {}
    }

    left -= 1
    if delivery is :event(_) { attempt.received += 1 }
    covered = if delivery is :missed(gap) { gap } else { 1 }
    attempt.handled = attempt.handled.checked_add(covered) else panic("a ring's events fit an Int")
  }, limit) catch _ {
    attempt.has_failed = true
  }

  attempt
}

// The ring has the same settings, and events have only been added to its history.
spec fn keeps_history(ring: Ring<Text>, before: Ring<Text>) -> Bool {
  ring.when_full == before.when_full
    and ring.published >= before.published
    and every position in 0..before.published {
      ring.history[position].event == before.history[position].event
    }
}

// Whether the position has been reached, and starting there would lose nothing in a refusing ring.
spec fn can_start_at(ring: Ring<Text>, position: Int) -> Bool {
  0 <= position <= ring.published
    and (ring.when_full == :overwrite or ring.published - position <= ring.capacity)
}

// The reader has the same start, and has received `count` more events than it had.
spec fn has_received(
  ring: Ring<Text>,
  reader: Subscriber<Text>,
  was: Progress,
  count: Int,
) -> Bool {
  ring.progress(reader) is some(now)
    and now.start == was.start
    and now.received == was.received + count
}

// Each event that was seen is in just the place that it has in the publication order. A repeat, a
// swap, or a gap that was reported late or with the wrong size, would put one out of place.
spec fn is_in_order(seen: [Text?], start: Int, ring: Ring<Text>) -> Bool {
  0 <= start
    and start + seen.size <= ring.history.size
    and every index, entry in seen { entry is none or entry == ring.history[start + index].event }
}

// The ring's counts match what the subscriber saw, and account for everything since its start.
spec fn counts_agree(
  seen: [Text?],
  start: Int,
  reader: Subscriber<Text>,
  ring: Ring<Text>,
) -> Bool {
  unseen = ring.published - start - seen.size
  ring.progress(reader) is some(progress)
    and progress.start == start
    and progress.received == seen.count(entry => entry is not none)
    and progress.waiting == min(unseen, ring.capacity)
    and progress.received + progress.missed + progress.waiting == ring.published - start
}

// What holds between one delivery and the next.
spec fn is_faithful(seen: [Text?], start: Int, reader: Subscriber<Text>, ring: Ring<Text>) -> Bool {
  ring.position(reader) is some(position)
    and position == start + seen.size
    and is_in_order(seen, start, ring)
    and counts_agree(seen, start, reader, ring)
    and if ring.when_full == :refuse { not seen.has(none) }
}
