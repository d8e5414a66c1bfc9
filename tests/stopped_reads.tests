// Tests of reads that a memory limit stops.
import broadcast {
  Delivery, Departure, Progress, SharedRing, Subscriber, WhenFull, drain, receive, wait_to_drain,
  wait_to_receive,
}
import sim
import tasks

locked port Orders = SharedRing<Text>

// Keeps the deliveries that a worker got, since its own variables don't outlast a stop.
type Notebook { lines: List<Text> = [] }

fn Notebook.add(edit self, line: Str) { @lines.push(line) }

fn Notebook.all(self) -> List<Text> { @lines }

locked port Notes = Notebook { add, all }

const one_megabyte = tasks.Limits { memory: 1 << 20 }

fn read(reader: Subscriber<Text>, does_wait: Bool) -> Delivery<Text>? {
  if not does_wait { return receive(Orders, reader) }
  :ok(delivery) = wait_to_receive(Orders, reader) else return none
  delivery
}

test "an order that's too large for its reader's limit stays unread" {
  does_wait = each(false, true)
  sim.allow_panics(1)
  with Orders = SharedRing<Text>.new(4, :refuse), Notes = Notebook {} {
    worker = Orders.subscribe(:next)
    large = "x".repeat(2_000_000)
    for order in ["kettle", large, "lamp"] { Orders.publish(order) }
    expect tasks.isolated(limits: one_megabyte, () => {
      while read(worker, does_wait) is some(:event(order)) { Notes.add(order) }
    }) fails tasks.StopReport { reason: :memory, .. }

    expect Notes.all() == ["kettle"]
    expect Orders.leave(worker) == Departure {
      position: 1,
      progress: Progress { start: 0, received: 1, missed: 0, waiting: 2 },
    }

    resumed = Orders.subscribe_at(1)
    expect read(resumed, does_wait) == :event(large) and read(resumed, does_wait) == :event("lamp")
  }
}

// A Bool says whether to make the waiting form of the call.
type Reading = receive(Bool) | drain(Bool)

// An order's size, in units of 100 KB. Some fit in the limit once but not twice, and some never.
type Bulk = Int where 0 <= it <= 25
type SmallCapacity = Int where 1 <= it <= 4

// Keeps each order in memory, and notes its size, or "missed" for each one in a gap.
fn keep(edit kept: List<Text>, take delivery: Delivery<Text>) {
  match take delivery {
    :event(order) => {
      Notes.add("{order.size}")
      kept.push(order)
    }
    :missed(gap) => for _ in 0..gap { Notes.add("missed") }
  }
}

fn keep_copy(edit kept: List<Text>, delivery: Delivery<read Text>) {
  keep(edit kept, match delivery {
    :event(order) => :event(order)
    :missed(gap) => :missed(gap)
  })
}

// Returns how many bytes of orders it got.
fn read_to_end(reader: Subscriber<Text>, reading: Reading) -> Int {
  var kept = List<Text>()
  while not Orders.is_at_end(reader) {
    match reading {
      :receive(does_wait) => keep(edit kept, read(reader, does_wait) else panic("one was due"))
      :drain(false) => drain(Orders, reader, delivery => keep_copy(edit kept, delivery))
      :drain(true) => _ = wait_to_drain(Orders, reader, delivery => keep_copy(edit kept, delivery))
    }
  }

  kept.sum(order => order.size)
}

test "wherever a reader runs out of memory, the next one carries on from just what it got" (
  reading: Reading,
  when_full: WhenFull,
  capacity: SmallCapacity,
  bulks: [Bulk; 4],
  does_leave: Bool,
) {
  sim.allow_panics(1)
  with Orders = SharedRing<Text>.new(capacity, when_full), Notes = Notebook {} {
    worker = Orders.subscribe(:next)
    var expected = List<Text>()
    for index, bulk in bulks {
      order = "x".repeat(bulk * 100_000 + index)
      size = order.size
      Orders.publish(order) catch _ { break }
      expected.push("{size}")
      if index >= capacity { expected[index - capacity] = "missed" }
    }

    Orders.close()
    _ = tasks.isolated(
      limits: one_megabyte,
      () => read_to_end(worker, reading),
    ) catch tasks.StopReport(_) {
      0
    }

    got = Notes.all()
    expect Orders.position_of(worker) == got.size
    expect Orders.progress(worker)?.received == got.count(line => line != "missed")

    if does_leave { _ = Orders.leave(worker) }
    _ = read_to_end(if does_leave { Orders.subscribe_at(got.size) } else { worker }, reading)
    expect Notes.all() == expected
  }
}
