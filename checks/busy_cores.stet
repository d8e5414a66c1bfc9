// Publishes from real cores that have other work, which a test can't do, since simulated cores are
// all busy together. test/busy_cores.sh runs it.
import broadcast { SharedRing, Subscriber, drain, wait_to_publish, wait_to_receive }
import cores
import tasks

locked port Orders = SharedRing<Int>

const tasks_per_core = 4
const orders_per_task = 25_000
const order_count = 2 * tasks_per_core * orders_per_task

fn compute_for(time: Duration) {
  start = Clock.monotonic()
  while Clock.monotonic() - start < time {}
}

fn publish_beside_other_work(first_sender: Int) {
  tasks.cancel_when(
    () => tasks.each_index(
      tasks_per_core,
      task => for number in 0..orders_per_task {
        order = (first_sender + task) * orders_per_task + number
        if wait_to_publish(Orders, order) is not :published { break }
      },
    ),
    () => while tasks.yield_now() { compute_for(1ms) },
  )
}

fn read_all(reader: Subscriber<Int>) {
  var next_numbers = [0; 2 * tasks_per_core]
  for _ in 0..order_count {
    :ok(:event(order)) = wait_to_receive(Orders, reader) else return
    edit next = next_numbers[order / orders_per_task]
    if order % orders_per_task != next { panic("a task's orders were out of order") }
    next += 1
  }
}

// The ring is full for 20 ms, and then its subscriber leaves, or reads as fast as it can.
fn recovers_from_being_full(does_stay: Bool) -> Bool {
  with Orders = SharedRing<Int>.new(1024, :refuse) {
    reader = Orders.subscribe(:next)
    start = Clock.monotonic()
    tasks.limit_waits(5s, () => cores.each(3, core => if core > 0 {
      publish_beside_other_work((core - 1) * tasks_per_core)
    } else {
      _ = tasks.sleep(20ms)
      if does_stay { read_all(reader) } else { _ = Orders.unsubscribe(reader) }
    }))

    Console.print(
      "after being full: {Orders.published()} were published in {Clock.monotonic() - start}"
    )
    Orders.published() == order_count
      and (not does_stay or Orders.progress(reader)?.received == order_count)
  }
}

// From 10 ms into the wait, its core computes for 2 s without a pause.
fn publish_on_busy_core(order: Int) {
  _ = tasks.all(
    () => wait_to_publish(Orders, order),
    () => {
      _ = tasks.sleep(10ms)
      compute_for(2s)
    },
  )
}

// The first publisher's core is busy when the subscriber leaves.
fn overtakes_busy_publisher() -> Bool {
  with Orders = SharedRing<Int>.new(1, :refuse) {
    reader = Orders.subscribe(:next)
    Orders.publish(1)
    cores.each(3, core => match core {
      0 => publish_on_busy_core(2)
      1 => {
        _ = tasks.sleep(40ms)
        _ = Orders.unsubscribe(reader)
      }
      else => {
        _ = tasks.sleep(60ms)
        start = Clock.monotonic()
        outcome = wait_to_publish(Orders, 3, 1s)
        Console.print("behind a busy core: {outcome} after {Clock.monotonic() - start}")
      }
    })

    Orders.published() == 3
  }
}

// Two publishers are stopped just as they get the room. The next in line is on a busy core, and the
// one after that mustn't have to wait for it.
fn passes_room_on() -> Bool {
  with Orders = SharedRing<Int>.new(2, :refuse) {
    reader = Orders.subscribe(:next)
    for order in [1, 2] { Orders.publish(order) }
    cores.each(3, core => match core {
      0 => tasks.isolated(() => tasks.each_index(3, task => if task < 2 {
        _ = wait_to_publish(Orders, -1)
      } else {
        _ = tasks.sleep(80ms)
        drain(Orders, reader, _ => {}, 2)
        panic("this unit is stopped on purpose")
      })) catch _ {}
      1 => {
        _ = tasks.sleep(20ms)
        publish_on_busy_core(3)
      }
      else => {
        _ = tasks.sleep(40ms)
        Console.print("after a stop: {wait_to_publish(Orders, 4, 1s)}")
      }
    })

    Orders.published() == 4
  }
}

fn main() -> u8 {
  passes = [
    recovers_from_being_full(false),
    recovers_from_being_full(true),
    overtakes_busy_publisher(),
    passes_room_on(),
  ]
  if passes.has(false) { 1 } else { 0 }
}
