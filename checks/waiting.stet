// Passes orders through a shared ring in several ways, on real cores. It panics if an order is lost
// or out of place, and hangs if a wake is lost. test/waiting.sh runs it, and bench/waiting.stet
// times the same work.
import broadcast {
  SharedRing, Subscriber, receive, wait_to_drain, wait_to_publish, wait_to_receive,
}
import cores
import tasks

locked port Orders = SharedRing<Int>

fn send(order: Int) {
  if wait_to_publish(Orders, order) is not :published { panic("order {order} wasn't published") }
}

// Expects the orders from 0 up to `order_count`, and then the end.
fn read_all(reader: Subscriber<Int>, order_count: Size, has_handler: Bool) {
  var next = 0
  if has_handler {
    while wait_to_drain(Orders, reader, delivery => {
      if delivery is not :event(order) or order != next { panic("order {next} was due") }
      next += 1
    }) is :ok(_) {}
  } else {
    while wait_to_receive(Orders, reader) is :ok(delivery) {
      if delivery != :event(next) { panic("order {next} was due") }
      next += 1
    }
  }

  if next != order_count { panic("the end came after {next} orders") }
}

pub fn run_without_waits(order_count: Size) {
  with Orders = SharedRing<Int>.new(64, :refuse) { publish_and_receive(order_count) }
}

// Written directly in the `with` block, this loop takes twice as long.
fn publish_and_receive(order_count: Size) {
  reader = Orders.subscribe(:next)
  for order in 0..order_count {
    Orders.publish(order)
    if receive(Orders, reader) != :event(order) { panic("order {order} was due") }
  }
}

// One publisher, and readers that each get all of its orders. With `on_cores`, each of them has a
// core of its own.
pub data Pipeline { capacity: Size, reader_count: Size, order_count: Size, on_cores: Bool }

pub const pipelines = [
  Pipeline { capacity: 64, reader_count: 1, order_count: 100_000, on_cores: false },
  Pipeline { capacity: 2, reader_count: 2, order_count: 10_000, on_cores: false },
  Pipeline { capacity: 64, reader_count: 1, order_count: 100_000, on_cores: true },
  Pipeline { capacity: 2, reader_count: 2, order_count: 10_000, on_cores: true },
  Pipeline { capacity: 1, reader_count: 10_000, order_count: 100, on_cores: false },
]

pub fn Pipeline.run(self, has_handler: Bool) {
  with Orders = SharedRing<Int>.new(@capacity, :refuse) {
    readers = List.filled_by(@reader_count, _ => Orders.subscribe(:next))
    stage_count = @reader_count + 1
    if @on_cores {
      cores.each(stage_count, stage => run_stage(stage, readers, @order_count, has_handler))
    } else {
      tasks.each_index(stage_count, stage => run_stage(stage, readers, @order_count, has_handler))
    }
  }
}

fn run_stage(stage: Int, readers: [Subscriber<Int>], order_count: Size, has_handler: Bool) {
  if readers.get(stage) is some(reader) { return read_all(reader, order_count, has_handler) }
  for order in 0..order_count { send(order) }
  Orders.close()
}

// Each publisher has one order. Those at the back of the line give up before anything is read.
pub fn run_long_line(count: Size) {
  with Orders = SharedRing<Int>.new(1, :refuse) {
    reader = Orders.subscribe(:next)
    _ = tasks.all(
      () => {
        tasks.each_index(count, _ => _ = wait_to_publish(Orders, -1, 1ms))
        read_all(reader, count, false)
      },
      () => {
        tasks.each_index(count, send)
        Orders.close()
      },
    )
  }
}

fn main() {
  run_without_waits(1_000_000)
  for pipeline in pipelines {
    for has_handler in [false, true] { pipeline.run(has_handler) }
  }

  run_long_line(20_000)
}
