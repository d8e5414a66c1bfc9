// Times a shared ring, as it passes orders between tasks and cores in several ways.
import /checks/waiting { Pipeline, pipelines, run_long_line, run_without_waits }

fn timed<E>(name: Str, order_count: Size, work: fn() fails E) fails E {
  start = Clock.monotonic()
  work()
  seconds = (Clock.monotonic() - start).float_seconds()
  each_ns = seconds * 1e9 / F64(order_count)
  Console.print(
    "{name.pad_end(52)} {(seconds * 1e3).to_fixed(0)} ms, {each_ns.to_fixed(0)} ns an order"
  )
}

fn time_pipeline(pipeline: Pipeline, has_handler: Bool) {
  call = if has_handler { "drain" } else { "receive" }
  place = if pipeline.on_cores { "a core each" } else { "one core" }
  name = "ring of {pipeline.capacity}, {pipeline.reader_count} {call}, {place}"
  timed(name, pipeline.order_count, () => pipeline.run(has_handler))
}

fn main() {
  order_count = 1_000_000
  timed("publish and receive, with no waits", order_count, () => run_without_waits(order_count))

  for pipeline in pipelines {
    for has_handler in [false, true] { time_pipeline(pipeline, has_handler) }
  }

  line_length = 20_000
  timed(
    "a line of {line_length} publishers, and as many that give up",
    line_length,
    () => run_long_line(line_length),
  )
}
