// Tasks that wait on one ring at the same time, in every order that the simulator tries. A task
// that's left waiting fails the test.
import broadcast {
  Delivery, NoLongerHeld, NotSubscribed, Progress, SharedRing, Subscriber, WhenFull, receive,
  wait_to_drain, wait_to_publish, wait_to_receive,
}
import cores
import sim { Sim }
import tasks
import ./helpers { Declined }

locked port Events = SharedRing<Int>

// Runs each job in a task, or on a core of its own.
fn run_all<E: Copy>(on_cores: Bool, count: Size, job: concurrent fn(Int) fails E) fails E {
  if on_cores { cores.each(count, job) } else { tasks.each_index(count, job) }
}

// Sends `count` events from one waiting publisher to two waiting readers.
fn run_pipeline(on_cores: Bool, count: Size) {
  with Events = SharedRing<Int>.new(2, :refuse) {
    readers = [Events.subscribe(:next), Events.subscribe(:next)]
    run_all(on_cores, 3, job => if readers.get(job) is some(reader) {
      for event in 1..=count { expect wait_to_receive(Events, reader) == :ok(:event(event)) }
      expect wait_to_receive(Events, reader) == :end
      expect Events.progress(reader)
        == Progress { start: 0, received: count, missed: 0, waiting: 0 }
    } else {
      for event in 1..=count { expect wait_to_publish(Events, event) == :published }
      Events.close()
    })
  }
}

test "two waiting readers get everything from a waiting publisher, and then the end" {
  run_pipeline(each(false, true), 1000)
}

test "no order of tasks or cores loses a wake" {
  on_cores = each(false, true)
  simulate(only: [], () => run_pipeline(on_cores, 5))
}

const publishers = 3
const events_each = 3

// How long a call may wait, and whether it's then canceled or times out.
data Patience { limit: Duration, is_cancel: Bool }

fn Patience.apply<R: Owned, E>(self, wait: fn(Duration) -> R fails E) -> R fails E {
  if @is_cancel { tasks.limit_waits(@limit + 1ms, () => wait(forever)) } else { wait(@limit) }
}

// Sends each event until it's published, so one that was added by a wait that gave up would be
// there twice.
fn send_all(publisher: Int, patience: Patience) {
  for number in 0..events_each {
    var event = publisher * events_each + number
    for attempt in 0..=2 {
      outcome = if attempt < 2 {
        patience.apply(limit => wait_to_publish(Events, event, limit))
      } else {
        wait_to_publish(Events, event)
      }

      match outcome {
        :published => break
        :timed_out(back) | :canceled(back) => { expect back == event and attempt < 2 }
        :closed(_) => panic("the ring is closed only after the last event")
      }
    }
  }
}

// Reads until the end by every kind of call in turn, and returns the deliveries that it kept.
fn work(reader: Subscriber<Int>, first_turn: Int, patience: Patience) -> List<Delivery<Int>> {
  var kept = List<Delivery<Int>>(), turn = first_turn
  loop {
    turn += 1
    if turn % 4 == 0 {
      if receive(Events, reader) is some(delivery) { kept.push(delivery) }
    } else if turn % 4 == 1 {
      outcome = patience.apply(limit => wait_to_receive(Events, reader, limit))
      if outcome is :end { return kept }
      if outcome is :ok(delivery) { kept.push(delivery) }
    } else {
      outcome = wait_to_drain(Events, reader, delivery => {
        _ = tasks.sleep(1ms)
        if turn % 4 == 2 { fail Declined {} }
        match delivery {
          :event(event) => kept.push(:event(event))
          :missed(gap) => kept.push(:missed(gap))
        }
      }, max_events: 2) catch Declined(_) {
        continue
      }

      if outcome is :end { return kept }
    }
  }
}

fn events_in(deliveries: [Delivery<Int>]) -> List<Int> {
  deliveries.filter_map(delivery => if delivery is :event(event) { event } else { none })
}

// What each worker kept.
type Tally { kept: List<List<Delivery<Int>>> = [[], [], []] }

fn Tally.put(edit self, worker: Int, take kept: List<Delivery<Int>>) { @kept[worker] = kept }

fn Tally.all(self) -> List<List<Delivery<Int>>> { @kept }

locked port Workers = Tally { put, all }

// Three publishers feed one subscriber that two workers share, and another that has one worker.
test "waits that give up and handlers that fail lose nothing and repeat nothing" {
  on_cores = each(false, true)
  when_full = each(WhenFull.all)
  with Events = SharedRing<Int>.new(2, when_full), Workers = Tally {} {
    shared = Events.subscribe(:next)
    single = Events.subscribe(:next)
    simulate(only: [], () => {
      patience = Patience { limit: 1ms * Sim.below(4), is_cancel: Sim.below(2) == 0 }
      run_all(on_cores, 4, job => {
        if job < 3 {
          reader = if job < 2 { shared } else { single }
          return Workers.put(job, work(reader, job, patience))
        }

        tasks.each_index(publishers, publisher => send_all(publisher, patience))
        Events.close()
      })
    })

    kept = Workers.all()
    total = publishers * events_each
    expect Events.published() == total
    for (reader, deliveries) in [(shared, kept[0] + kept[1]), (single, kept[2])] {
      events = events_in(deliveries)
      missed = deliveries.sum(delivery => if delivery is :missed(gap) { gap } else { 0 })
      expect Set.of(events).size == events.size and events.size + missed == total
      expect Events.progress(reader)
        == Progress { start: 0, received: events.size, missed, waiting: 0 }
      expect when_full == :overwrite or missed == 0
    }

    for deliveries in kept {
      for publisher in 0..publishers {
        expect events_in(deliveries).filter(event => event / events_each == publisher).is_sorted()
      }
    }
  }
}

test "a close or a leave ends a wait, however it falls against the wait's start" {
  on_cores = each(false, true)
  with Events = SharedRing<Int>.new(1, :refuse) {
    _ = Events.subscribe(:next)
    Events.publish(0)
    stayer = Events.subscribe(:next)
    leaver = Events.subscribe(:next)
    simulate(only: [], () => run_all(on_cores, 5, job => match job {
      0 => {
        expect wait_to_receive(Events, leaver) fails NotSubscribed {}
        Events.close()
      }
      1 => {
        expect wait_to_drain(Events, stayer, _ => panic("no event")) == :end
      }
      2 | 3 => { expect wait_to_publish(Events, job) == :closed(job) }
      else => _ = Events.unsubscribe(leaver)
    }))
  }
}

// Reads until the end, or until another task ends the subscription. Each event is its own position,
// so `next` is the one that's due. Returns the position after the last delivery.
fn read_from(reader: Subscriber<Int>, start: Int) -> Int {
  var next = start
  while (wait_to_receive(Events, reader) catch NotSubscribed(_) { return next }) is :ok(delivery) {
    match delivery {
      :event(event) => {
        expect event == next
        next += 1
      }
      :missed(gap) => {
        expect Events.when_full() == :overwrite
        next += gap
      }
    }
  }

  next
}

// How far a reader got by its own account, and by the account of the task that made it leave.
type Stop { positions: [Int; 2] = [0, 0] }

fn Stop.put(edit self, side: Int, position: Int) { @positions[side] = position }

fn Stop.both(self) -> [Int; 2] { @positions }

locked port Stops = Stop { put, both }

test "a leave that races with reads and publishes gives the position to resume from" {
  on_cores = each(false, true)
  total = 6
  with Events = SharedRing<Int>.new(2, each(WhenFull.all)), Stops = Stop {} {
    reader = Events.subscribe(:next)
    simulate(only: [], () => run_all(on_cores, 3, job => match job {
      0 => Stops.put(0, read_from(reader, 0))
      1 => {
        _ = tasks.sleep(1ms * Sim.below(total))
        position = Events.leave(reader)?.position else panic("nobody else leaves")
        Stops.put(1, position)
        _ = tasks.sleep(1ms * Sim.below(4))
        resumed = Events.subscribe_at(position) catch NoLongerHeld(_) {
          expect Events.when_full() == :refuse and position < Events.published() - 2
          return
        }

        expect read_from(resumed, position) == total
      }
      else => {
        for event in 0..total {
          expect wait_to_publish(Events, event) == :published
          _ = tasks.sleep(1ms * Sim.below(2))
        }

        Events.close()
      }
    }))

    expect Stops.both()[0] == Stops.both()[1]
  }
}

// An event is copied between two calls of the ring, and another core can act in between.
test "reads that share an identifier each get an event, as long as one is waiting" {
  with Events = SharedRing<Int>.new(3, each(WhenFull.all)), Workers = Tally {} {
    reader = Events.subscribe(:next)
    for event in 0..3 { Events.publish(event) }
    simulate(only: [], () => cores.each(3, core => if core == 0 {
      :ok(delivery) = wait_to_receive(Events, reader, 0s) else panic("an event was waiting")
      Workers.put(core, [delivery])
    } else {
      Workers.put(core, [receive(Events, reader) else panic("an event was waiting")])
    }))

    expect events_in(Workers.all().flatten()).sorted() == [0, 1, 2]
  }
}

test "an event that's overwritten during a read is received or missed, and stays so" {
  capacity = each(1, 2)
  with Events = SharedRing<Int>.new(capacity, :overwrite), Workers = Tally {} {
    reader = Events.subscribe(:next)
    Events.publish(0)
    simulate(only: [], () => cores.each(3, core => if core < 2 {
      Workers.put(core, work(reader, 3 * core, Patience { limit: 1s, is_cancel: false }))
    } else {
      var missed = 0
      for event in 1..=4 {
        Events.publish(event)
        for _ in 0..2 {
          now = Events.progress(reader)?.missed else panic("nobody leaves")
          expect now >= missed
          missed = now
        }
      }

      Events.close()
    }))

    events = events_in(Workers.all().flatten())
    expect Set.of(events).size == events.size
    expect Events.progress(reader)
      == Progress { start: 0, received: events.size, missed: 5 - events.size, waiting: 0 }
  }
}
