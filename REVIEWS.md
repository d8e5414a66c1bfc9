# Reviews

## 2027-01-06, at c7b8983
I found one bug, in `SharedRing`, and no wrong answer in `Ring`.

### Bug: publishers with a limit of zero refuse each other, though there's room and nobody waits
**Input.** This needs several cores, and a refusing ring that has been full. It fails under
`stet test --thorough`:

```stet
import broadcast { SharedRing, wait_to_publish }
import cores

locked port Orders = SharedRing<Int>

test "a ring with no subscribers accepts a publish with a limit of zero" {
  with Orders = SharedRing<Int>.new(1, :refuse) {
    reader = Orders.subscribe(:next)
    Orders.publish(0)
    simulate(only: [], () => cores.each(2, core => if core == 0 {
      _ = wait_to_publish(Orders, 1, 0s)
    } else {
      _ = Orders.unsubscribe(reader)
      expect wait_to_publish(Orders, 2, 0s) == :published
    }))
  }
}
```

**Right answer.** `:published`. The ring is open, has no subscribers, and no publisher has asked to
wait. Rule 5 in NOTES.md allows a refusal only for a closed ring or an unread event, and README.md
recommends a limit of zero to a caller that doesn't want to wait.

**What it did.** It returned `:timed_out(2)`. In a built program the refusals can go on. I had each
core call `wait_to_publish(Orders, 1, 0s)` in a loop, removed the only subscriber after 20 ms, and
counted each core's next 100,000 calls from when it saw no subscribers. With 3 publishing cores, up
to 85 of one core's calls were refused. With 8, on four processors, up to 15,257 were. Many runs had
none, and so did all those with 1 or 2 publishers, or with 3 that used `publish`. The event is given
back, so the ring loses nothing, but a caller that takes a time-out as "full" turns orders away.

### For the owner to decide
README.md or NOTES.md allows each of these, but each could hurt a user. I reproduced them all.
1. **Leaving during a handler repeats its work** (the open question in NOTES.md). One task is
   enough. A handler that does order 2 and then calls `leave` does orders 1, 2, 2 and 3 once it has
   resumed. README.md's "leave from the task that reads" is safe only outside the handler.
2. **A cancel doesn't stop a drain, or show in its outcome.** With four orders waiting and a handler
   that waits 10 ms for each, a cancel at 15 ms cut the last three short. `wait_to_drain` returned
   `:ok(4)`, and `leave` gave position 4, so resuming skips them. A handler has to fail when it's
   canceled, and README.md doesn't say so.
3. **Leaving a full refusing ring can lose the position at once.** With a capacity of 2, two unread
   events and a publisher waiting, the leave itself lets the publisher displace an event that nobody
   has read. Resuming 1 ms later fails with `NoLongerHeld`.
4. **A position from another ring skips events without a report,** as one saved before a restart
   would. Joining a new ring of three events at 2 gives the third, with 0 missed.
5. **A reader that's a ringful behind can get only gaps.** With one `receive` for each publish, it
   got 1,000 gaps and no event.
6. **A handler that waits to read with its own identifier waits for itself,** even on a closed ring
   with events left. Only its time limit ended the wait.
7. **Another ring's `NotSubscribed`, raised in a handler, looks like the drained ring's own.**
8. **Idle workers that share an identifier slow every event.** 10,000 events through a ring of 1
   took 13 ms with one worker, 1.8 s with 1,000, and 8 s with 4,000.

### Also tried, with no fault
- Joining at the edges: the smallest and largest Int, -1, the oldest held and the one before it, and
  `published` and the one after it, in both modes, open and closed.
- 4 million subscribers that join a ring of 4 million at known positions, read and leave (0.35 s).
- 60,000 orders that can't be copied, on four real cores, in both modes with capacities of 1, 3 and
  64. Two workers shared an identifier, a third resumed after every drain, and handlers failed and
  panicked at random. Every delivery and position was right, and the peak stayed under 5 MB.
- Lines of 40,000 publishers that succeed or time out, and 40,000 waiting readers made to leave.
- A canceled publisher that gets 2 million orders back, and a stopped task's cleanup that publishes
  or drains.
- Events that are none, `()` or a `Frozen`.
- Releasing importers with claims of their own, which resume, pipe one shared ring into another, or
  read a second ring in a handler.
