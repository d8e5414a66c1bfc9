// Fails if a read that's stopped by a memory limit has taken its event. A built program counts
// memory differently from a test, and may stop later. test/stopped_reads.sh runs it.
import broadcast { SharedRing, Subscriber, receive, wait_to_receive }
import tasks

locked port Orders = SharedRing<List<Text>>

fn read(worker: Subscriber<List<Text>>, does_wait: Bool) -> Bool {
  if does_wait {
    wait_to_receive(Orders, worker, 1s) is :ok(_)
  } else {
    receive(Orders, worker) is not none
  }
}

// Reads one order under a limit of 1 MB, and returns whether that was stopped.
fn is_stopped_by(take order: List<Text>, does_wait: Bool) -> Bool {
  worker = Orders.subscribe(:next)
  Orders.publish(order)
  limits = tasks.Limits { memory: 1 << 20 }
  was_read = tasks.isolated(
    limits: limits,
    () => read(worker, does_wait),
  ) catch tasks.StopReport(_) {
    false
  }

  if Orders.unsubscribe(worker)?.received != Int(was_read) { panic("an order was lost") }
  not was_read
}

fn main() {
  with Orders = SharedRing<List<Text>>.new(1, :refuse) {
    for does_wait in [false, true] {
      for line_count in [1, 2_000] {
        var stops = 0
        for size in 400_000..4_000_000 by 16_000 {
          order = List.filled_by(line_count, _ => "x".repeat(size / line_count))
          stops += Int(is_stopped_by(order, does_wait))
        }

        Console.print("{stops} of 225 reads were stopped")
        if stops is 0 | 225 { panic("the sizes should be on both sides of the limit") }
      }
    }
  }
}
