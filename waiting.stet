// The calls that take a port made from a SharedRing. They can't be its operations, since they wait,
// run a handler or need events that can be copied.

part of broadcast

// How a waiting read ended. `timed_out` is only for the call's own limit, so it's safe to try again
// after one. A task that's past its deadline gets `canceled`.
pub type ReadOutcome<R> = ok(R) | end | timed_out | canceled

// How a waiting publish ended. Unless the event was published, this gives it back.
pub type PublishOutcome<T> = published | closed(T) | timed_out(T) | canceled(T)

// The answer to one try at a call that may have to wait.
internal type Try<R> = done(R) | blocked(Cue)

// What a blocked call waits for before it tries again.
internal type Cue =
  | key(tasks.Notify)
  | either_key(tasks.Notify, tasks.Notify)
  | key_or_end(tasks.Notify, tasks.UnitId)

// Waits until there's room for the event and for every publisher that's waiting ahead of it, and
// then adds it.
pub fn wait_to_publish<T: Owned>(
  ring: port SharedRing<T>,
  take event: T,
  timeout: Duration = forever,
) -> PublishOutcome<T> uses tasks {
  attempt = publish_in_turn(ring, event, timeout)

  // Without this, a publisher that always finds room would never let others run. It can't come
  // first, or a later publisher could get in line while this one was paused.
  _ = tasks.may_wait()

  match take attempt {
    :published => :published
    :closed(refused) => :closed(refused)
    // No try could have seen a close that came during that pause, and a canceled task makes no try.
    :gave_up(refused) if ring.is_closed() => :closed(refused)
    :gave_up(refused) => if tasks.is_canceled() { :canceled(refused) } else { :timed_out(refused) }
  }
}

// How a publisher's tries ended. It gives up once its time has run out or its task is canceled.
type Attempt<T> = published | closed(T) | gave_up(T)

// Tries to publish, and waits in line between tries. It's out of the line again when this returns.
fn publish_in_turn<T: Owned>(
  ring: port SharedRing<T>,
  take event: T,
  timeout: Duration,
) -> Attempt<T> {
  // A try that's blocked leaves these for the next.
  var kept: T? = some(event)
  var ticket: Ticket? = none
  will_wait = timeout > 0s
  answer: Attempt<T>? = keep_trying(timeout, () => {
    offered = kept.take() else panic("a blocked try gives its event back")
    match take ring.try_publish(offered, ticket, will_wait) {
      :published => :done(:published)
      :closed(refused) => :done(:closed(refused))
      :full(refused) => :done(:gave_up(refused))
      :blocked(refused, own, cue) => {
        kept = some(refused)
        ticket = own
        :blocked(cue)
      }
    }
  })

  if answer is not some(:published) and ticket is some(own) { ring.leave_line(own) }
  take answer else :gave_up(take kept else panic("a blocked try gives its event back"))
}

// Returns the subscriber's next delivery and moves past it, or returns none if there's none for
// now.
pub fn receive<T: Owned + Copy>(ring: port SharedRing<T>, subscriber: Subscriber<T>) -> Delivery<T>?
    fails NotSubscribed {
  match take try_receive(ring, subscriber) {
    :done(delivery) => delivery
    :blocked(_) => none
  }
}

// Waits for the subscriber's next delivery, and moves past it.
pub fn wait_to_receive<T: Owned + Copy>(
  ring: port SharedRing<T>,
  subscriber: Subscriber<T>,
  timeout: Duration = forever,
) -> ReadOutcome<Delivery<T>> fails NotSubscribed uses tasks {
  wait_to_read(ring, subscriber, timeout, () => try_receive(ring, subscriber))
}

// Takes the subscriber's next delivery, or none at the end. A memory limit can stop the task as it
// copies an event, so that comes before the subscriber moves, and nothing may allocate afterward.
fn try_receive<T: Owned + Copy>(
  ring: port SharedRing<T>,
  subscriber: Subscriber<T>,
) -> Try<Delivery<T>?> fails NotSubscribed {
  // It's a `for`, so that a program with `must terminate` can be released.
  for _ in 0..Int.max_value() {
    match take ring.begin_receive(subscriber) {
      :done(some(:event(found))) => {
        event = found.event.into_owned()
        if ring.accept_copy(subscriber, found.position) { return :done(:event(event)) }
      }
      :done(some(:missed(gap))) => return :done(:missed(gap))
      :done(none) => return :done(none)
      :blocked(cue) => return :blocked(cue)
    }
  }

  panic("losing 2^63 events to other tasks would take centuries")
}

// Lends `visit` the deliveries that the subscriber has now, as `Ring.drain` does. The ring isn't
// locked while `visit` runs, so that may wait and use the ring.
pub fn drain<T: Owned, E>(
  ring: port SharedRing<T>,
  subscriber: Subscriber<T>,
  visit: fn(Delivery<read T>) fails E,
  max_events: Count = Int.max_value(),
) fails NotSubscribed | E {
  if take ring.try_borrow(subscriber) is :done(some(loan)) {
    _ = drain_from(ring, subscriber, loan, visit, max_events, should_stop: () => false)
  }
}

// Waits until the subscriber has a delivery, and then does what `drain` does. Returns how many
// events `visit` was given. The time limit is only for the wait.
//
// Once the task is canceled or past its deadline, this starts no further delivery. If it has given
// any it still succeeds, and the next call reports the cancel. An event is received whenever its
// handler returns, so a handler that's cut short must fail to keep its event.
pub fn wait_to_drain<T: Owned, E>(
  ring: port SharedRing<T>,
  subscriber: Subscriber<T>,
  visit: fn(Delivery<read T>) fails E,
  max_events: Count = Int.max_value(),
  timeout: Duration = forever,
) -> ReadOutcome<Count> fails NotSubscribed | E uses tasks {
  match take wait_to_read(ring, subscriber, timeout, () => ring.try_borrow(subscriber)) {
    :ok(loan) =>
      drain_from(ring, subscriber, loan, visit, max_events, should_stop: tasks.is_canceled)
    :end => :end
    :timed_out => :timed_out
    :canceled => :canceled
  }
}

// Lends `visit` the first loan and those after it, and returns how many events it gave. It stops at
// the number that were waiting at first, so that a busy publisher can't keep it going.
fn drain_from<T: Owned, E>(
  ring: port SharedRing<T>,
  subscriber: Subscriber<T>,
  take first: Loan<T>,
  visit: fn(Delivery<read T>) fails E,
  max_events: Count,
  should_stop: fn() -> Bool,
) -> ReadOutcome<Count> fails NotSubscribed | E {
  goal = min(max_events, first.waiting)
  match lend(ring, subscriber, first, visit, () => goal == 0 or should_stop()) {
    :nothing if should_stop() => return :canceled
    :nothing | :gap => return :ok(0)
    :event => {}
  }

  for event_count in 1..goal {
    :done(some(loan)) = ring.try_borrow(subscriber) else return :ok(event_count)
    if lend(ring, subscriber, loan, visit, should_stop) != :event { return :ok(event_count) }
  }

  :ok(goal)
}

// How far a handler got through a loan.
type Handled = nothing | gap | event

// Runs the handler on a loan, and then ends the loan, however that went.
fn lend<T: Owned, E>(
  ring: port SharedRing<T>,
  subscriber: Subscriber<T>,
  take loan: Loan<T>,
  visit: fn(Delivery<read T>) fails E,
  should_stop: fn() -> Bool,
) -> Handled fails NotSubscribed | E {
  handled = run_handler(ring, subscriber, loan, visit, should_stop) catch failure {
    ring.end_loan(subscriber, :unread)
    fail failure
  }

  ring.end_loan(subscriber, if handled == :event { :received } else { :unread })
  handled
}

// Gives `visit` a loan's gap, if it has one, and then its event. It asks `should_stop` just before
// each, and after any call of the ring, since a deadline can pass while that waits for its lock.
fn run_handler<T: Owned, E>(
  ring: port SharedRing<T>,
  subscriber: Subscriber<T>,
  loan: Loan<T>,
  visit: fn(Delivery<read T>) fails E,
  should_stop: fn() -> Bool,
) -> Handled fails NotSubscribed | E {
  if should_stop() { return :nothing }
  if loan.gap > 0 {
    visit(:missed(loan.gap))
    ring.accept_gap(subscriber)
    if should_stop() { return :gap }
  }

  visit(:event(loan.event.value))
  :event
}

// Waits for `try_read` to get something, or to report the end with a none.
fn wait_to_read<T: Owned, R: Owned>(
  ring: port SharedRing<T>,
  subscriber: Subscriber<T>,
  timeout: Duration,
  try_read: nonblocking fn() -> Try<R?> fails NotSubscribed,
) -> ReadOutcome<R> fails NotSubscribed {
  // Without this, a reader that always finds an event would never let a cancel arrive.
  _ = tasks.may_wait()

  match take keep_trying(timeout, try_read) {
    some(some(got)) => :ok(got)
    some(none) => :end
    none if ring.is_at_end(subscriber) => :end
    none => if tasks.is_canceled() { :canceled } else { :timed_out }
  }
}

// Tries until a try is done, or returns none once the time is up or the task is canceled.
fn keep_trying<R: Owned, E>(timeout: Duration, try_once: nonblocking fn() -> Try<R> fails E) -> R?
    fails E {
  if take try_now(try_once) is some(result) { return result }
  if timeout <= 0s { return none }

  answer: R? = tasks.limit_waits(timeout, () => {
    while not tasks.is_canceled() {
      // A wake could be missed if anything else waited between the try and its cue.
      match take try_once() {
        :done(result) => return result
        :blocked(cue) => cue.wait()
      }
    }

    none
  })

  // A wake may have come in time, and the core been too busy to run this task.
  if answer is none { try_now(try_once) } else { answer }
}

// Tries once, unless the task is canceled.
fn try_now<R: Owned, E>(try_once: nonblocking fn() -> Try<R> fails E) -> R? fails E {
  if not tasks.is_canceled() and take try_once() is :done(result) { result } else { none }
}

// This may return early, so the caller has to try again whatever ended it.
fn Cue.wait(self) {
  _ = match self {
    :key(key) => key.wait()
    :either_key(key, other) => tasks.cancel_on_wake(other, () => key.wait())
    :key_or_end(key, unit) =>
      tasks.cancel_on_end(unit, () => if unit.has_ended() { :woke } else { key.wait() })
  }
}
