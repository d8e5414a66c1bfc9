# broadcast
This package passes events from one part of a program to any number of subscribers, which each read
them in order and at their own pace. The events are kept in a ring of fixed capacity, so a slow
subscriber can't make memory grow, and a latecomer can replay those that are still held.

When you make a ring, you choose what it does once it's full. With `:overwrite` it drops its oldest
event and tells slow subscribers exactly how many they missed, which suits a log viewer. With
`:refuse` it turns a new event away rather than drop an unread one, which suits an order pipeline.

There are two kinds of ring:
- Choose a **`Ring`** if one task does all the publishing and reading. It's a plain value, and none
  of its calls waits. It's also the faster kind, and far more is proved of it.
- Choose a **`SharedRing`** if several tasks or cores use the ring, or if they need to wait for an
  event or for room.

Add the package with `stet add PATH/TO/THIS/FOLDER you/broadcast`, and write `may use tasks` below
its entry in your package.stet. It needs that to make each subscriber's identifier unique, and to
wait and wake. Read the [warnings](#warnings) before you rely on it.

## Using a `Ring`
Subscribe, publish, and then read with the identifier that `subscribe` returned. To try this or
either of the other examples, save it as src/main.stet and run `stet run src/main.stet`.

```stet
import you/broadcast { Ring }

fn main() {
  var log = Ring<Text>.new(2, :overwrite)
  viewer = log.subscribe(:next)
  for line in ["one", "two", "three"] { log.publish(line) }

  // Prints "missed 1", "two" and "three".
  while log.receive(viewer) is some(delivery) {
    match delivery {
      :event(line) => Console.print(line)
      :missed(count) => Console.print("missed {count}")
    }
  }
}
```
demo/main.stet has a log viewer and an order pipeline.

| Call | What it does |
|-|-|
| `Ring<T>.new(capacity, when_full)` | Makes a ring that will `:overwrite` or `:refuse`. The capacity is at least 1, which `Capacity.of(n)` checks. |
| `publish(event)` | Adds an event. A refusing ring fails with `Full` if that would displace an unread one, and a closed ring fails with `Closed`. |
| `can_publish()` | Says whether `publish` would succeed. Ask first if you can't keep a copy of the event, since a refused one is dropped. |
| `close()` | Refuses every later publish, for good. Reading, joining and leaving go on. |
| `subscribe(start)` | Returns a new `Subscriber<T>`, which starts with the `:next` event or the `:oldest` still held. |
| `subscribe_at(position)` | Returns a new subscriber that starts at a position. Fails with `NoSuchPosition` if that's negative or beyond `published`. If the event there has been displaced, an overwriting ring reports a gap first, and a refusing one fails with `NoLongerHeld`. |
| `receive(subscriber)` | Returns `:event(copy)` or `:missed(count)` and moves past it, or none if the subscriber has caught up. |
| `peek(subscriber)` | The same, but lends the event and doesn't move. |
| `drain(subscriber, visit, max_events)` | Lends `visit` each delivery, up to an optional number of events. If `visit` fails, that delivery stays unread. |
| `is_at_end(subscriber)` | Says whether the ring is closed and the subscriber has had every delivery. |
| `progress(subscriber)` | Returns its `start`, and how many events it has `received`, has `missed` and has `waiting`. |
| `unsubscribe(subscriber)` | Stops keeping events for it, and returns its final progress. |
| `position_of(subscriber)` | Returns the position of the first event that it has neither received nor been told it missed, counting accepted events from 0. |
| `leave(subscriber)` | Unsubscribes, and returns its final `position` and `progress`. |
| `slowest()` | Returns a subscriber that's furthest behind, such as one that's blocking the ring. |
| `capacity`, `when_full`, `published`, `is_closed`, `size()`, `subscriber_count()` | The ring's settings and counts. |

An identifier works only with the ring that made it. In another ring, or once it has left, reading
with it fails with `NotSubscribed`, and `progress`, `position_of`, `unsubscribe` and `leave` return
none.

## Resuming
`leave` gives a subscriber's position, and `subscribe_at` carries on from it, on a `Ring` or a
`SharedRing`. A position is a plain number, and `published` is that of the next event.

```stet
import you/broadcast { Ring, Subscriber }

fn show(edit log: Ring<Text>, viewer: Subscriber<Text>) {
  log.drain(viewer, delivery => match delivery {
    :event(line) => Console.print(line)
    :missed(count) => Console.print("missed {count}")
  })
}

fn main() {
  var log = Ring<Text>.new(2, :overwrite)
  viewer = log.subscribe(:next)
  log.publish("one")
  show(edit log, viewer)  // Prints "one".

  departure = log.leave(viewer) else panic("the viewer was subscribed")
  for line in ["two", "three", "four"] { log.publish(line) }

  resumed = log.subscribe_at(departure.position)
  show(edit log, resumed)  // Prints "missed 1", "three" and "four".
}
```

## Using a `SharedRing`
Make a `shared port` from a `SharedRing`, or a `locked port` to share it between cores. This is a
whole pipeline, for orders that can't be copied.

```stet
import you/broadcast { SharedRing, Subscriber, wait_to_drain, wait_to_publish }
import tasks

unique type Order { item: Text }

data Interrupted {}

shared port Orders = SharedRing<Order>

fn place_orders() {
  for item in ["kettle", "lamp", "rug"] {
    match wait_to_publish(Orders, Order { item }) {
      :published => {}
      :closed(order) | :timed_out(order) | :canceled(order) => {
        Log.line("couldn't place the order for {order.item}")
        fail Interrupted {}
      }
    }
  }

  Orders.close()
}

fn handle_orders(worker: Subscriber<Order>) -> List<Text> {
  var items = List<Text>()
  loop {
    outcome = wait_to_drain(Orders, worker, delivery => match delivery {
      :event(order) => items.push(order.item)
      :missed(_) => panic("a refusing ring has no gaps")
    })

    match outcome {
      :ok(_) => {}
      :end => break
      :timed_out | :canceled => fail Interrupted {}
    }
  }

  _ = Orders.unsubscribe(worker)
  items
}

fn main() {
  with Orders = SharedRing<Order>.new(2, :refuse) {
    // The workers subscribe before any task starts, so that every order is kept for them.
    billing = Orders.subscribe(:next)
    shipping = Orders.subscribe(:next)

    // If one of these fails, the others are canceled.
    (_, billed, shipped) =
      tasks.all(place_orders, () => handle_orders(billing), () => handle_orders(shipping))

    // Prints "billed kettle, lamp, rug" and "shipped kettle, lamp, rug".
    Console.print("billed {billed.join(", ")}")
    Console.print("shipped {shipped.join(", ")}")
  }
}
```

The port has `publish`, `can_publish`, `close`, `subscribe`, `subscribe_at`, `unsubscribe`, `leave`,
`is_at_end`, `progress`, `position_of` and `slowest`, and a call for each setting and count, such as
`Orders.published()`. It has no `peek`. These functions take the port as their first argument:

| Call | What it does |
|-|-|
| `wait_to_publish(port, event, timeout)` | Waits until there's room for the event, and for every publisher that's waiting ahead of it. Returns `:published`, or gives the event back in `:closed`, `:timed_out` or `:canceled`. |
| `wait_to_receive(port, subscriber, timeout)` | Waits for one delivery, and copies its event. Returns `:ok(delivery)`, `:end`, `:timed_out` or `:canceled`. |
| `wait_to_drain(port, subscriber, visit, max_events, timeout)` | Waits for a delivery, and then drains. Returns `:ok(event_count)`, `:end`, `:timed_out` or `:canceled`. |
| `receive(port, subscriber)`, `drain(port, subscriber, visit, max_events)` | Read as a `Ring` does, without waiting. |

- `timeout` is optional. With zero or less, the call doesn't wait, and holds nobody up.
- `:timed_out` is only for the call's own limit. A task that's canceled or past its deadline gets
  `:canceled`.
- Once its task is canceled or past its deadline, `wait_to_drain` starts no further delivery. If it
  has given any, even just a gap, it returns `:ok(event_count)`, and the next call reports the
  cancel. `drain` takes no notice of one.
- A drain's `visit` is called its handler. It may wait and use the ring, and holds up no other
  subscriber's reads.
- A read fails with `NotSubscribed` if its identifier doesn't work, or is given up during the call.
- If a memory limit stops a task while it's receiving an event, the event stays unread.
- Room goes first to the publishers that have waited longest. Where there's room for several, none
  waits for another, so their events may land in any order. One task's events stay in order.

## Warnings
### With either ring
- **Subscribe before you publish.** A refusing ring protects events for its current subscribers
  only.
- **Nothing is kept for a subscriber that has left.** Once a refusing ring has displaced the event
  at its position, it can't resume there. To keep your place in one, stay subscribed.
- **`publish` drops an event that it refuses.** On a `Ring`, ask `can_publish` first. On a
  `SharedRing`, another task may fill the ring after that has said yes, so use `wait_to_publish`,
  with a limit of zero if you don't want to wait.
- **A gap is a delivery of its own.** A reader that makes one call per tick should use `drain` with
  `max_events`, so that it gets events even when there's a new gap each time.
- **A ring can't tell if a position came from another ring.** Don't work one out from `progress`
  either, since its `missed` can include a gap that hasn't been reported.
- **`NotSubscribed` doesn't say which ring it came from.** If a handler reads another ring, catch
  that ring's failure inside the handler.
- **Removing `slowest()` until there's room takes quadratic time** when many subscribers are tied,
  since each call looks at them all.
- **A `Ring` behind a port of your own is no substitute for a `SharedRing`.** Tasks can share it,
  but they can't wait on it. A reader with a memory limit could also lose an event, since the port
  copies that out after the subscriber has moved past it.

### With a `SharedRing`
- **An event can't hold a handle, such as a file, or have a `cleanup`.** A program that tries
  doesn't compile.
- **A task that a panic stops leaves its subscriber behind.** That blocks a refusing ring, unless a
  cleanup or another task unsubscribes it. tests/stopped_subscribers.tests shows both.
- **Publishes that don't wait can starve one that does,** since `publish` takes any room that it
  finds. `wait_to_publish` with a limit of zero leaves waiting publishers their room.
- **Take a position from `leave`,** since another task could read between `position_of` and
  `unsubscribe`.
- **Claims of your own about a `SharedRing` can stop your release.** If they rest on the package's
  claims, and your program also makes a call that frees room, such as `leave`, its release may give
  up on one of the package's proofs.

### With a `SharedRing`'s handlers
- **A handler that's cut short must fail to keep its event,** as in
  `if tasks.sleep(10ms) is not :woke { fail Interrupted {} }`. An event is received whenever its
  handler returns, even if a cancel ended the handler's waits early.
- **A cancel from another task reaches a drain only when its handler waits,** since a drain doesn't
  let other tasks run between deliveries. `wait_to_drain` always notices a deadline.
- **A handler that waits to publish to its own full refusing ring can wait for itself,** since its
  event is unread until it returns. Give such a publish a time limit.
- **A handler mustn't wait to read with its own identifier,** since nobody reads with that until it
  returns. So workers that share an identifier run side by side only if they use `wait_to_receive`.
- **Leave between reads, or after the reader has stopped.** Leaving doesn't wait for a running
  handler, whose call then fails with `NotSubscribed`. Its delivery isn't received, so a subscriber
  that resumes is lent that again, even if the handler had finished its work.

## Cost
These are the costs of a built program. Under `stet run`, joining is far slower when there are many
subscribers.

Publishing, reading an event, leaving and joining (amortized) take constant time. On a `Ring`,
bench/main.stet measures about 4 to 9 ns a call for Int events, with one subscriber or a million.
`slowest` looks at every subscriber.

The room for events is allocated when the ring is made, and each subscriber adds about 50 bytes,
which a later subscriber reuses. An event is kept for replay until it's displaced, even if everyone
has read it.

A `SharedRing` also allocates a block for each event, and publishing and receiving one without
waiting takes about 100 ns behind a locked port. 100,000 orders pass through a ring of 64 by waiting
in about 20 ms on one core, and 75 ms between two (bench/waiting.stet). New room wakes only the
publishers that it's for, and a new event wakes every task that's waiting for one. Reads on several
cores that share an identifier may each copy an event that just one of them gets.

## What's proved
These are proved of a `Ring`:
- However the calls are mixed, a subscriber gets events in publication order with no repeats, and
  each gap is reported with its exact size before the next event (proved.stet).
- Its counts match what it was given, and received, missed and waiting add up to everything
  published since its start.
- In a refusing ring, no subscriber misses anything.
- `position_of` and `leave` give the position just past all that the subscriber was given or told it
  missed. If the ring lets it resume from there, no event that it received comes again and none
  is skipped without a report, whatever calls were made while it was away.
- `subscribe_at` is refused exactly when the position is negative or beyond the number published, or
  a refusing ring no longer holds its event. A refused join changes nothing. Otherwise the new
  subscriber starts at that position, and all of this list holds for it.
- A publish is refused as closed exactly when the ring is closed. Otherwise it's refused exactly
  when the ring is a refusing one and some subscriber has a whole ringful unread. A refused publish
  changes nothing.
- Only `close` closes a ring, nothing opens it again, and closing again changes nothing.
- `is_at_end` says yes exactly when the ring is closed and the subscriber has been given, or told
  that it missed, every event since its start. No event comes after that.
- `receive` and `peek` return none only when the subscriber has caught up, and report a gap only for
  events that have been overwritten.
- A `drain` that succeeds has given every waiting event, up to `max_events`. With no limit, it
  leaves the subscriber caught up.
- A `drain` fails only if its handler does or the identifier isn't subscribed. The subscriber moves
  past just what the handler accepted, so a delivery that it failed on stays next in line, and the
  subscriber's counts stay right.
- The ring holds just the newest events that fit its capacity.
- Subscribing, leaving and reading change no event and nobody else's place. No call changes the
  capacity or the mode.
- `subscriber_count` starts at 0, and changes only by one for each subscriber that joins or leaves.
- `slowest` names a current subscriber that nobody is behind, whenever there are any.
- Subscribing makes only the returned identifier work, and leaving stops it from working. Reading or
  leaving with an identifier that doesn't work is refused, and changes nothing.

Much less is proved of a `SharedRing`, though it keeps its events in a `Ring`:
- `publish` and `subscribe_at` are refused exactly when a `Ring`'s are, and then change nothing.
- A subscriber that joins at a position starts there. `position_of` and `leave` give the position
  that the ring has recorded for it.
- The ring never sets aside more room for waiting publishers than it has, and never leaves room
  unassigned while some of them have none. That's only about how much room is set aside, and not
  about who gets it or whether they're woken.

What a shared ring's `receive`, `drain` and waiting calls return is only tested, though some of the
steps inside them have proofs.

The proofs are checked for rings of Text (and of Int, for single calls), and `drain`'s for the
closures in this package. They're about calls that return, and rely on the standard library's
claims.

## What's only tested
- A `SharedRing`'s reads give events in order, with no repeats and with exact gaps. A subscriber's
  counts and position match what it was given, so resuming repeats and skips nothing. Only `close`
  closes the ring, and one subscriber's calls leave the others alone.
- No identifier is handed out twice, by one ring or by two. That's what keeps an identifier from
  working in another ring, or again after it was given up.
- Memory depends only on the capacity and the number of subscribers. A busy ring of Ints allocates
  nothing (tests/memory.tests), and a built program's peak stays under 8 MB through 20 million
  rounds of Text events and 1.5 million waiting calls (test/memory.sh).
- Tasks can share a ring, while they publish, read, join and leave.
- A read that's stopped by its memory limit has taken nothing (tests/stopped_reads.tests, and
  test/stopped_reads.sh in a built program).
- A waiting drain starts no delivery once its task is canceled (tests/canceled_drains.tests).
- Every wait is woken when it can go ahead, the ring is closed or its identifier is given up. One
  that times out, is canceled or finds the ring closed has taken and added nothing. Each delivery
  goes to one task, and the end comes last. The tests in tests/waiting_*.tests try many orders of
  tasks and cores, handlers that fail, and tasks that a panic stops. test/waiting.sh runs pipelines
  on real cores, and 10,000 readers and 20,000 publishers on one.
- Room goes to the publishers that have waited longest, and is passed on if one gives up or is
  stopped (tests/turns*.tests). A busy core holds up nobody that there's room for
  (test/busy_cores.sh, on real cores).
- A new program can be released with just the one grant: the examples above (test/readme.sh), one
  for each call (test/each_call.sh and test/each_shared_call.sh), and one that rests claims of its
  own on the ring's (test/claims.sh).

Every call of a `Ring` is also compared with a plain model on small rings, and every call of a
`SharedRing` with a `Ring`. tests/large.tests tries 70,000 events and subscribers. Speed, and that
an idle wait uses no processor time, were measured by hand.

These are checked at run time, and panic: a capacity below 1 or too large for the machine's memory,
a negative `max_events`, and a ring's 2^63rd event.

## Working on the package
Run `stet test` as you work. A change has to pass `stet prove --thorough` and then
`stet test --thorough --scripts`. NOTES.md has the rules that it has to keep.

| Where | What belongs there |
|-|-|
| broadcast.stet | `Ring`, and the types that both rings use. |
| shared_ring.stet | `SharedRing`, and the calls of its port. |
| waiting.stet | The functions that take that port, such as `wait_to_drain`. |
| shared_reads.stet, turns.stet, line.stet | The steps that those functions take to read, and to wait for room. |
| proved.stet | Claims about whole sequences of calls. |
| tests/ | Tests that use the package as a user does, in a file for each topic. Most new tests go here, and helpers.tests has what they share. |
| broadcast.tests, line.tests | Only the tests that need private names. |
| test/ | Scripts, for checks that need a built program, such as those of real cores, real memory or an importer's release. |
| checks/ | The programs that those scripts build and run. Each one passes or fails. |
| bench/ | Programs that print timings, which no check runs. Run one with `stet build bench/main.stet -o tmp/bench && tmp/bench`. |
| demo/ | An example program. |
