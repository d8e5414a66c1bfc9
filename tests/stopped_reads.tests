// Tests of reads that a memory limit stops. The numbered case is from the ticket on five faults.
import broadcast { Delivery, Departure, Progress, SharedRing, Subscriber, receive, wait_to_receive }
import sim
import tasks

locked port Orders = SharedRing<Text>

// Keeps the deliveries that a worker got, since its own variables don't outlast a stop.
type Notebook { lines: List<Text> = [] }

fn Notebook.add(edit self, line: Str) { @lines.push(line) }

fn Notebook.all(self) -> List<Text> { @lines }

locked port Notes = Notebook { add, all }

const one_megabyte = tasks.Limits { memory: 1 << 20 }

fn read(reader: Subscriber<Text>, does_wait: Bool) -> Delivery<Text>? {
  if not does_wait { return receive(Orders, reader) }
  :ok(delivery) = wait_to_receive(Orders, reader) else return none
  delivery
}

test "case 1: an order that's too large for its reader's limit stays unread" {
  does_wait = each(false, true)
  sim.allow_panics(1)
  with Orders = SharedRing<Text>.new(4, :refuse), Notes = Notebook {} {
    worker = Orders.subscribe(:next)
    large = "x".repeat(2_000_000)
    for order in ["kettle", large, "lamp"] { Orders.publish(order) }
    expect tasks.isolated(limits: one_megabyte, () => {
      while read(worker, does_wait) is some(:event(order)) { Notes.add(order) }
    }) fails tasks.StopReport { reason: :memory, .. }

    expect Notes.all() == ["kettle"]
    expect Orders.leave(worker) == Departure {
      position: 1,
      progress: Progress { start: 0, received: 1, missed: 0, waiting: 2 },
    }

    resumed = Orders.subscribe_at(1)
    expect read(resumed, does_wait) == :event(large) and read(resumed, does_wait) == :event("lamp")
  }
}
