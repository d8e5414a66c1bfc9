# Reviews

## 2027-01-06, at c7b8983
I found one bug, in `SharedRing`, and no wrong answer in `Ring`.

### Bug: publishers with a limit of zero refuse each other, though there's room and nobody waits
**Input.** This needs several cores, and a refusing ring that has been full. It fails under
`stet test --thorough`:

```stet
import broadcast { SharedRing, wait_to_publish }
import cores

locked port Orders = SharedRing<Int>

test "a ring with no subscribers accepts a publish with a limit of zero" {
  with Orders = SharedRing<Int>.new(1, :refuse) {
    reader = Orders.subscribe(:next)
    Orders.publish(0)
    simulate(only: [], () => cores.each(2, core => if core == 0 {
      _ = wait_to_publish(Orders, 1, 0s)
    } else {
      _ = Orders.unsubscribe(reader)
      expect wait_to_publish(Orders, 2, 0s) == :published
    }))
  }
}
```

**Right answer.** `:published`. The ring is open, has no subscribers, and no publisher has asked to
wait. Rule 5 in NOTES.md allows a refusal only for a closed ring or an unread event, and README.md
recommends a limit of zero to a caller that doesn't want to wait.

**What it did.** It returned `:timed_out(2)`. In a built program the refusals can go on. I had each
core call `wait_to_publish(Orders, 1, 0s)` in a loop, removed the only subscriber after 20 ms, and
counted each core's next 100,000 calls from when it saw no subscribers. With 3 publishing cores, up
to 85 of one core's calls were refused. With 8, on four processors, up to 15,257 were. Many runs had
none, and so did all those with 1 or 2 publishers, or with 3 that used `publish`. The event is given
back, so the ring loses nothing, but a caller that takes a time-out as "full" turns orders away.

### For the owner to decide
README.md or NOTES.md allows each of these, but each could hurt a user. I reproduced them all.
1. **Leaving during a handler repeats its work** (the open question in NOTES.md). One task is
   enough. A handler that does order 2 and then calls `leave` does orders 1, 2, 2 and 3 once it has
   resumed. README.md's "leave from the task that reads" is safe only outside the handler.
2. **A cancel doesn't stop a drain, or show in its outcome.** With four orders waiting and a handler
   that waits 10 ms for each, a cancel at 15 ms cut the last three short. `wait_to_drain` returned
   `:ok(4)`, and `leave` gave position 4, so resuming skips them. A handler has to fail when it's
   canceled, and README.md doesn't say so.
3. **Leaving a full refusing ring can lose the position at once.** With a capacity of 2, two unread
   events and a publisher waiting, the leave itself lets the publisher displace an event that nobody
   has read. Resuming 1 ms later fails with `NoLongerHeld`.
4. **A position from another ring skips events without a report,** as one saved before a restart
   would. Joining a new ring of three events at 2 gives the third, with 0 missed.
5. **A reader that's a ringful behind can get only gaps.** With one `receive` for each publish, it
   got 1,000 gaps and no event.
6. **A handler that waits to read with its own identifier waits for itself,** even on a closed ring
   with events left. Only its time limit ended the wait.
7. **Another ring's `NotSubscribed`, raised in a handler, looks like the drained ring's own.**
8. **Idle workers that share an identifier slow every event.** 10,000 events through a ring of 1
   took 13 ms with one worker, 1.8 s with 1,000, and 8 s with 4,000.

### Also tried, with no fault
- Joining at the edges: the smallest and largest Int, -1, the oldest held and the one before it, and
  `published` and the one after it, in both modes, open and closed.
- 4 million subscribers that join a ring of 4 million at known positions, read and leave (0.35 s).
- 60,000 orders that can't be copied, on four real cores, in both modes with capacities of 1, 3 and
  64. Two workers shared an identifier, a third resumed after every drain, and handlers failed and
  panicked at random. Every delivery and position was right, and the peak stayed under 5 MB.
- Lines of 40,000 publishers that succeed or time out, and 40,000 waiting readers made to leave.
- A canceled publisher that gets 2 million orders back, and a stopped task's cleanup that publishes
  or drains.
- Events that are none, `()` or a `Frozen`.
- Releasing importers with claims of their own, which resume, pipe one shared ring into another, or
  read a second ring in a handler.

## 2027-01-06, second review, at 7ff283e
I looked where the first review didn't: limits on memory, cores that have other work, a real server
and JavaScript. I found two more bugs, both in `SharedRing`, and none in `Ring`. The code hasn't
changed since that review, so its bug is still open too.

### Bug 1: a read that's stopped by a memory limit loses its event, and resuming skips it untold
**Input.** The reader has a limit on memory, as a server's connections do, and one event doesn't fit
in it. This fails under `stet test`:

```stet
import broadcast { SharedRing, wait_to_receive }
import sim
import tasks

shared port Orders = SharedRing<Text>

test "an order that a read never returned is there after resuming" {
  sim.allow_panics(1)
  with Orders = SharedRing<Text>.new(4, :refuse) {
    worker = Orders.subscribe(:next)
    Orders.publish("x".repeat(2_000_000))
    limits = tasks.Limits { memory: 1 << 20 }
    expect tasks.isolated(limits: limits, () => _ = wait_to_receive(Orders, worker))
      fails tasks.StopReport { .. }

    expect Orders.leave(worker)?.position == 0
  }
}
```

**Right answer.** Position 0, with nothing received. The call never returned, so the subscriber was
never given the order. Rule 4 says that it misses nothing in a refusing ring, and rule 13 that
resuming skips nothing without a report.

**What it did.** It gave position 1. In a built program I published "kettle", the 2 MB order and
"lamp". The worker got "kettle" and was stopped, and then left with 2 received and 0 missed. The one
that resumed, with no limit, got only "lamp", and no gap. `receive` does the same. When a handler of
`wait_to_drain` is stopped by the same limit, the order stays unread. The stop itself is reported,
but nothing says that it cost an order, and NOTES.md gives such a loss only for a publisher.

### Bug 2: a ring that was full for a moment can slow its publishers for minutes
**Input.** Eight publishers send 200,000 orders from two cores, each of which has other work too.
The only subscriber leaves after 20 ms, so from then on there's always room. Build this and time it:

```stet
import broadcast { SharedRing, wait_to_publish }
import cores
import tasks

locked port Orders = SharedRing<Int>

fn compute_in_batches() {
  while tasks.yield_now() {
    start = Clock.monotonic()
    while Clock.monotonic() - start < 1ms {}
  }
}

fn main() {
  with Orders = SharedRing<Int>.new(1024, :refuse) {
    reader = Orders.subscribe(:next)
    cores.each(3, core => if core == 0 {
      _ = tasks.sleep(20ms)
      _ = Orders.unsubscribe(reader)
    } else {
      tasks.cancel_when(
        () => tasks.each_index(4, _ => for n in 0..25_000 { _ = wait_to_publish(Orders, n) }),
        compute_in_batches,
      )
    })
  }
}
```

**Right answer.** It should take about 0.1 s. If the subscriber leaves before publishing starts, the
same program takes 0.07 s, with the same other work. Being full for 20 ms should add about 20 ms.

**What it did.** On four processors, two runs took 118 s and 131 s, and I stopped a third at 135 s.
With batches of 0.1 ms it took 63 s, and with no other work 0.2 s. The subscriber needn't leave:
with one that began to read after 20 ms and kept up, 20,000 orders took 5 to 8 s. Two publishers on
two cores can show it too, less reliably. I didn't see it with one publisher, or on one core.

### For the owner to decide
The docs allow each of these, or don't speak of it, but each could hurt a user. I reproduced them.
1. **A handler that publishes to its own refusing ring can wait for itself.** If the ring is full,
   the event that it's been lent is what's in the way, and only a time limit ends the wait.
   README.md says that a handler "may wait and use the ring", and warns only about reading.
2. **A task that's stopped by a panic leaves its subscriber behind,** and a refusing ring then fills
   and stays full. A `unique type` whose `cleanup` unsubscribes prevents that, but README.md doesn't
   show one.
3. **One busy core can time out every other waiting publisher.** The first in line was on a core
   that computed for 2 s. A publisher on another core timed out after 1 s, with no subscribers.
4. **`publish` can starve a waiting publisher.** One waited 1 s and timed out, while over 900 later
   events were accepted.
5. **A `SharedRing` can't take an event that holds a handle,** such as an `io.File`. It doesn't
   compile, and the docs rule out only a `cleanup`.
6. **Removing `slowest()` until there's room takes quadratic time** if many are tied: 0.2 s for
   20,000 subscribers, and 4.4 s for 80,000.

### Also tried, with no fault
- A TCP server on three cores. 12 clients published 24,000 orders of up to 50 KB through a ring of
  8, while others joined at positions, hung up or panicked. Three readers got all, in one order.
- 4,000 rings on four real cores, with random time limits and deadlines, a shared identifier and a
  close at a random moment. The counts matched what was sent and given, and no wait hung.
- Memory, with 5,000 events of 100 KB each through handlers that panic, stopped publishers and
  memory limits, and with 30 million events beside a core that never waits. It stayed under 2 MB.
- A stopped task, alone or nested, whose cleanup is slow or drains, while another core waits.
- Waits on `cores.map`'s threads, and 48,000 waiting publishers or readers spread over three cores.
- JavaScript: the demo, and a pipeline with a handler that panics and extreme time limits.
- Events with a `cleanup` in a `Ring`, which runs once whether they're displaced, refused or left.
- Calling an internal operation from an importer, and subscribing in a constant. Both are refused.
