// Checks the rule for turns over drawn steps. The task that takes the steps keeps the waiting
// publishers from running until it pauses, just as other work on their cores would.
import broadcast { Full, SharedRing, Subscriber, receive, wait_to_publish }
import sim
import tasks
import ./helpers { new_ring }

shared port Events = SharedRing<Int>

// What has become of a publisher, or is about to.
type Fate = not_begun | waiting | to_cancel | to_stop | published | gone

// Publishers begin to wait in the order of their numbers.
type Roster { fates: List<Fate> }

const changed = tasks.Notify.new()

fn Roster.set(edit self, number: Int, fate: Fate) {
  @fates[number] = fate
  changed.wake_all()
}

fn Roster.all(self) -> List<Fate> { @fates }

shared port Publishers = Roster { set, all }

fn is_waiting(fate: Fate) -> Bool { fate is :waiting | :to_cancel | :to_stop }

fn run_publisher(number: Int) {
  _ = changed.wait_until(() => Publishers.all()[number] != :not_begun)
  outcome = tasks.isolated(
    () => tasks.cancel_when(
      () => wait_to_publish(Events, number),
      () => {
        _ = changed.wait_until(() => Publishers.all()[number] != :waiting)
        if Publishers.all()[number] == :to_stop { panic("the test stops this unit") }
      },
    )
  ) catch tasks.StopReport(_) {
    :canceled(number)
  }

  Publishers.set(number, if outcome == :published { :published } else { :gone })
}

type Pick = Int where 0 <= it <= 3
type SmallCapacity = Int where 1 <= it <= 4

// A Pick says how many more, how far behind or which one.
type Step =
  | begin_waits(Pick)
  | cancel(Pick)
  | stop(Pick)
  | read(Pick, Pick)
  | join(Pick)
  | leave(Pick)
  | publish
  | try_once
  | pause

// Whether the ring could take this many events without displacing an unread one.
fn has_room_for(count: Int, readers: [Subscriber<Int>]) -> Bool {
  readers.all(reader => (Events.progress(reader)?.waiting else never) + count <= Events.capacity())
}

fn pause(readers: [Subscriber<Int>]) {
  _ = tasks.sleep(1ms)
  fates = Publishers.all()
  first = fates.find_where(is_waiting) else return

  // Nobody is left waiting for room that's there, or has lost room to a later publisher.
  expect not has_room_for(1, readers) and not fates[first..].has(:published)
}

fn end_wait(pick: Pick, fate: Fate) {
  fates = Publishers.all()
  numbers = List.filled_by(fates.size, number => number).filter(number => fates[number] == :waiting)
  if not numbers.is_empty() { Publishers.set(numbers[pick % numbers.size], fate) }
}

fn take_step(edit readers: List<Subscriber<Int>>, step: Step) {
  match step {
    :begin_waits(extra) => for _ in 0..=extra {
      Publishers.set(Publishers.all().find(:not_begun) else never, :waiting)
      pause(readers)
    }
    :cancel(pick) => end_wait(pick, :to_cancel)
    :stop(pick) => end_wait(pick, :to_stop)
    :read(pick, extra) => if not readers.is_empty() {
      for _ in 0..=extra { _ = receive(Events, readers[pick % readers.size]) }
    }
    :join(lag) => readers.push(Events.subscribe_at(Events.published() - min(lag, Events.size())))
    :leave(pick) => if not readers.is_empty() {
      _ = Events.unsubscribe(readers.remove(pick % readers.size))
    }
    :publish => if has_room_for(1, readers) {
      Events.publish(-1)
    } else {
      expect Events.publish(-1) fails Full {}
    }
    :try_once => {
      is_due = has_room_for(Publishers.all().count(is_waiting) + 1, readers)
      expect wait_to_publish(Events, -1, 0s) == if is_due { :published } else { :timed_out(-1) }
    }
    :pause => pause(readers)
  }
}

fn run_steps(capacity: SmallCapacity, steps: [Step]) {
  sim.allow_panics(1000)
  count = steps.sum(step => if step is :begin_waits(extra) { extra + 1 } else { 0 })
  roster = Roster { fates: List.filled(count, :not_begun) }
  with Events = new_ring<Int>(capacity, :refuse), Publishers = roster {
    var readers: List<Subscriber<Int>> = [Events.subscribe(:next)]
    for _ in 0..capacity { Events.publish(-1) }
    _ = tasks.all(
      () => {
        for step in steps { take_step(edit readers, step) }
        pause(readers)
        Events.close()
      },
      () => tasks.each_index(count, run_publisher),
    )
  }
}

test "a publisher goes ahead exactly when there's room for it and for everyone ahead of it" (
  capacity: SmallCapacity,
  steps: [Step; 16],
) {
  run_steps(capacity, steps)
}

// Drawn steps seldom give room to a publisher and then take it away, so these are written out.
test "room goes to the next in line when a publisher loses it or doesn't use it" {
  read = Step.read(0, each(0, 1))
  loss: Step = each(Step.stop(0), Step.stop(1), Step.cancel(0), Step.publish, Step.join(3))
  steps: List<Step> = if loss is :stop(_) | :cancel(_) { [loss, read] } else { [read, loss] }

  run_steps(3, [Step.begin_waits(3)] + steps + [:try_once, :pause, :read(0, 2), :try_once])
}
