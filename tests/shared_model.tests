// Compares a SharedRing with a plain Ring, which tests/model.tests compares with the model. There's
// one task, so each wait has a limit of zero.
import broadcast {
  Closed, Delivery, Full, NoLongerHeld, NoSuchPosition, NotSubscribed, ReadOutcome, Ring,
  SharedRing, Start, Subscriber, WhenFull, drain, receive, wait_to_drain, wait_to_publish,
  wait_to_receive,
}

shared port Events = SharedRing<Int>

type Limit = Int where 0 <= it <= 3
type Lag = Int where -1 <= it <= 5
type SmallCapacity = Int where 1 <= it <= 3

// A Bool says whether to make the waiting form of the call.
type Reading = receive(Bool) | drain(Bool, Limit) | unsubscribe | leave

type Step =
  | publish(Bool, Limit)
  | subscribe(Start)
  | subscribe_behind(Lag)
  | read(u8, Reading)
  | close

// One subscriber, as each of the rings knows it.
data Twins { plain: Subscriber<Int>, shared: Subscriber<Int> }

fn publish_to_both(edit ring: Ring<Int>, does_wait: Bool) {
  event = ring.published
  has_room = ring.can_publish()
  if has_room { ring.publish(event) }
  if does_wait {
    outcome = wait_to_publish(Events, event, 0s)
    expect outcome
      == if has_room {
        :published
      } else if ring.is_closed {
        :closed(event)
      } else {
        :timed_out(event)
      }
  } else if has_room {
    Events.publish(event)
  } else if ring.is_closed {
    expect Events.publish(event) fails Closed {}
  } else {
    expect Events.publish(event) fails Full {}
  }
}

fn subscribe_both_at(edit ring: Ring<Int>, edit readers: List<Twins>, position: Int) {
  plain = ring.subscribe_at(position) catch failure {
    match failure {
      NoSuchPosition(_) => { expect Events.subscribe_at(position) fails NoSuchPosition {} }
      NoLongerHeld(_) => { expect Events.subscribe_at(position) fails NoLongerHeld {} }
    }

    return
  }

  readers.push(Twins { plain, shared: Events.subscribe_at(position) })
}

fn read_shared(reader: Subscriber<Int>, reading: Reading, edit log: List<Text>) {
  match reading {
    :receive(false) => if receive(Events, reader) is some(delivery) { log.push("{delivery}") }
    :receive(true) => match wait_to_receive(Events, reader, 0s) {
      :ok(delivery) => log.push("{delivery}")
      other => log.push("{other}")
    }
    :drain(false, limit) => drain(Events, reader, delivery => log.push("{delivery}"), limit)
    :drain(true, limit) => {
      outcome = wait_to_drain(Events, reader, delivery => log.push("{delivery}"), limit, 0s)
      if outcome is not :ok(_) { log.push("{outcome}") }
    }
    :unsubscribe => if Events.unsubscribe(reader) is some(counts) { log.push("{counts}") }
    :leave => if Events.leave(reader) is some(departure) { log.push("{departure}") }
  }
}

fn read_plain(
  edit ring: Ring<Int>,
  reader: Subscriber<Int>,
  reading: Reading,
  edit log: List<Text>,
) {
  if reading is :receive(true) | :drain(true, _) and ring.peek(reader) is none {
    return log.push(if ring.is_closed { "end" } else { "timed_out" })
  }

  match reading {
    :receive(_) => if ring.receive(reader) is some(delivery) { log.push("{delivery}") }
    :drain(_, limit) => ring.drain(reader, delivery => log.push("{delivery}"), limit)
    :unsubscribe => if ring.unsubscribe(reader) is some(counts) { log.push("{counts}") }
    :leave => if ring.leave(reader) is some(departure) { log.push("{departure}") }
  }
}

fn take_step(edit ring: Ring<Int>, edit readers: List<Twins>, step: Step) {
  match step {
    :publish(does_wait, extra) => for _ in 0..=extra { publish_to_both(edit ring, does_wait) }
    :subscribe(start) =>
      readers.push(Twins { plain: ring.subscribe(start), shared: Events.subscribe(start) })
    :subscribe_behind(lag) => subscribe_both_at(edit ring, edit readers, ring.published - lag)
    :read(pick, reading) => if not readers.is_empty() {
      twins = readers[Int(pick) % readers.size]
      var got = List<Text>(), expected = List<Text>()
      read_shared(twins.shared, reading, edit got) catch NotSubscribed(_) { got.push("gone") }
      read_plain(edit ring, twins.plain, reading, edit expected) catch NotSubscribed(_) {
        expected.push("gone")
      }

      expect got == expected
    }
    :close => {
      ring.close()
      Events.close()
    }
  }

  expect Events.capacity() == ring.capacity and Events.when_full() == ring.when_full
  expect Events.published() == ring.published and Events.size() == ring.size()
  expect Events.is_closed() == ring.is_closed and Events.can_publish() == ring.can_publish()
  expect Events.subscriber_count() == ring.subscriber_count()
  for twins in readers {
    expect Events.progress(twins.shared) == ring.progress(twins.plain)
    expect Events.position_of(twins.shared) == ring.position_of(twins.plain)
    expect (Events.slowest() == twins.shared) == (ring.slowest() == twins.plain)
    if ring.progress(twins.plain) is not none {
      expect Events.is_at_end(twins.shared) == ring.is_at_end(twins.plain)
    }
  }
}

test "a shared ring answers as a plain one does" (
  capacity: SmallCapacity,
  mode: WhenFull,
  steps: List<Step>,
) {
  with Events = SharedRing<Int>.new(capacity, mode) {
    var ring = Ring<Int>.new(capacity, mode), readers = List<Twins>()

    // Closing is for good, so the steps run without it first, or few runs would publish much.
    for step in steps.filter(each => each is not :close) + steps {
      take_step(edit ring, edit readers, step)
    }
  }
}
