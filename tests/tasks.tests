// A ring has one owner, so tasks share it through a port, as they would in a user's program.
import broadcast { Delivery, Progress, Ring, Subscriber }
import tasks

// The number of the publisher, and how many events it had sent before this one.
type Event = (Int, Int)

shared port Events = Ring<Event> { publish, subscribe, unsubscribe, receive }

const publishers = 2
const events_each = 6
const total = publishers * events_each

fn send_all(publisher: Int) {
  var sent = 0
  while sent < events_each {
    _ = tasks.sleep(1ms)
    Events.publish((publisher, sent)) catch _ { continue }
    sent += 1
  }
}

// Returns each event that was received, with a none for each that was missed.
fn read_all(reader: Subscriber<Event>, pause: Duration) -> List<Event?> {
  var seen = List<Event?>()
  while seen.size < total {
    _ = tasks.sleep(pause)
    match Events.receive(reader) {
      some(:event(event)) => seen.push(event)
      some(:missed(gap)) => seen.grow_by(gap, none)
      none => {}
    }
  }

  seen
}

// Runs the publishers beside a quick reader and a slow one, and returns what those two saw.
fn run_together() -> (List<Event?>, List<Event?>) {
  quick = Events.subscribe(:next)
  slow = Events.subscribe(:next)
  (_, quick_seen, slow_seen) = tasks.all(
    () => tasks.map(List.filled_by(publishers, i => i), publisher => send_all(publisher)),
    () => read_all(quick, 1ms),
    () => read_all(slow, 3ms),
  )

  (quick_seen, slow_seen)
}

fn numbers_from(publisher: Int, seen: [Event?]) -> List<Int> {
  seen.filter_map(event => if event is some((from, number)) and from == publisher {
    number
  } else {
    none
  })
}

test "tasks that share a refusing ring all see everything, in one order" {
  (quick, slow) = with Events = Ring<Event>.new(2, :refuse) { simulate(only: [], run_together) }
  expect quick == slow
  for publisher in 0..publishers { expect numbers_from(publisher, quick) == [0, 1, 2, 3, 4, 5] }
}

test "tasks that share an overwriting ring agree on where each event stands" {
  (quick, slow) = with Events = Ring<Event>.new(2, :overwrite) { simulate(only: [], run_together) }
  expect quick.size == total and slow.size == total
  for index, event in quick {
    expect event is none or slow[index] is none or event == slow[index]
  }

  for seen in [quick, slow] {
    for publisher in 0..publishers {
      numbers = numbers_from(publisher, seen)
      for index in 1..numbers.size { expect numbers[index - 1] < numbers[index] }
    }
  }
}

// Joins after a pause, reads what it can for a while, and leaves. Returns its final progress and
// the events that it got.
fn visit_briefly(pause: Duration) -> (Progress, List<Event?>) {
  _ = tasks.sleep(pause)
  visitor = Events.subscribe(:oldest)
  var seen = List<Event?>()
  for _ in 0..3 {
    _ = tasks.sleep(1ms)
    match Events.receive(visitor) {
      some(:event(event)) => seen.push(event)
      some(:missed(gap)) => seen.grow_by(gap, none)
      none => {}
    }
  }

  progress = Events.unsubscribe(visitor) else panic("another task ended this subscription")
  (progress, seen)
}

test "tasks that join and leave a refusing ring see an unbroken part of what the others do" {
  ((quick, slow), visits) = with Events = Ring<Event>.new(2, :refuse) {
    simulate(
      only: [],
      () => tasks.all(
        run_together,
        () => tasks.map([2ms, 2ms, 7ms], pause => visit_briefly(pause)),
      ),
    )
  }

  expect quick == slow and not quick.has(none)
  for (progress, seen) in visits {
    expect progress.received == seen.size and progress.missed == 0
    expect seen == quick[progress.start..progress.start + seen.size]
  }
}
