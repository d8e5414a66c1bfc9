// Passes orders through a shared ring in several ways, on real cores, and times each. It panics if
// an order is lost or out of place, and hangs if a wake is lost. test/waiting.sh runs it.
import broadcast {
  SharedRing, Subscriber, receive, wait_to_drain, wait_to_publish, wait_to_receive,
}
import cores
import tasks

locked port Orders = SharedRing<Int>

fn timed<E>(name: Str, order_count: Size, work: fn() fails E) fails E {
  start = Clock.monotonic()
  work()
  seconds = (Clock.monotonic() - start).float_seconds()
  each_ns = seconds * 1e9 / F64(order_count)
  Console.print(
    "{name.pad_end(52)} {(seconds * 1e3).to_fixed(0)} ms, {each_ns.to_fixed(0)} ns an order"
  )
}

fn send(order: Int) {
  if wait_to_publish(Orders, order) is not :published { panic("order {order} wasn't published") }
}

// Expects the orders from 0 up to `order_count`, and then the end.
fn read_all(reader: Subscriber<Int>, order_count: Size, has_handler: Bool) {
  var next = 0
  if has_handler {
    while wait_to_drain(Orders, reader, delivery => {
      if delivery is not :event(order) or order != next { panic("order {next} was due") }
      next += 1
    }) is :ok(_) {}
  } else {
    while wait_to_receive(Orders, reader) is :ok(delivery) {
      if delivery != :event(next) { panic("order {next} was due") }
      next += 1
    }
  }

  if next != order_count { panic("the end came after {next} orders") }
}

fn time_without_waits(order_count: Size) {
  with Orders = SharedRing<Int>.new(64, :refuse) {
    reader = Orders.subscribe(:next)
    timed(
      "publish and receive, with no waits",
      order_count,
      () => for order in 0..order_count {
        Orders.publish(order)
        if receive(Orders, reader) != :event(order) { panic("order {order} was due") }
      },
    )
  }
}

fn run_stage(stage: Int, readers: [Subscriber<Int>], order_count: Size, has_handler: Bool) {
  if readers.get(stage) is some(reader) { return read_all(reader, order_count, has_handler) }
  for order in 0..order_count { send(order) }
  Orders.close()
}

fn time_pipeline(capacity: Size, reader_count: Size, order_count: Size, on_cores: Bool) {
  for has_handler in [false, true] {
    with Orders = SharedRing<Int>.new(capacity, :refuse) {
      readers = List.filled_by(reader_count, _ => Orders.subscribe(:next))
      call = if has_handler { "drain" } else { "receive" }
      place = if on_cores { "a core each" } else { "one core" }
      timed("ring of {capacity}, {reader_count} {call}, {place}", order_count, () => if on_cores {
        cores.each(reader_count + 1, stage => run_stage(stage, readers, order_count, has_handler))
      } else {
        tasks.each_index(
          reader_count + 1,
          stage => run_stage(stage, readers, order_count, has_handler),
        )
      })
    }
  }
}

// Each publisher has one order. Those at the back of the line give up before anything is read.
fn time_long_line(count: Size) {
  with Orders = SharedRing<Int>.new(1, :refuse) {
    reader = Orders.subscribe(:next)
    timed("a line of {count} publishers, and as many that give up", count, () => {
      _ = tasks.all(
        () => {
          tasks.each_index(count, _ => _ = wait_to_publish(Orders, -1, 1ms))
          read_all(reader, count, false)
        },
        () => {
          tasks.each_index(count, send)
          Orders.close()
        },
      )
    })
  }
}

// These loops never have to wait, and would run forever if they didn't let the other task cancel
// them. A test can't show that, since simulated time stands still while a task computes.
fn cancel_busy_loops() {
  with Orders = SharedRing<Int>.new(1, :overwrite) {
    reader = Orders.subscribe(:oldest)
    tasks.cancel_when(
      () => while wait_to_publish(Orders, 0) is :published {},
      () => _ = tasks.sleep(1ms),
    )

    tasks.cancel_when(
      () => while wait_to_receive(Orders, reader) is :ok(_) { Orders.publish(0) },
      () => _ = tasks.sleep(1ms),
    )
  }
}

fn main() {
  cancel_busy_loops()
  time_without_waits(1_000_000)
  for on_cores in [false, true] {
    time_pipeline(64, 1, 100_000, on_cores)
    time_pipeline(2, 2, 10_000, on_cores)
  }

  time_pipeline(1, 10_000, 100, false)
  time_long_line(20_000)
}
