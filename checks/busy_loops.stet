// Hangs if a loop of waiting calls that never have to wait can't be canceled by another task. A
// test can't show that, since simulated time stands still while a task computes. test/busy_loops.sh
// runs it.
import broadcast { SharedRing, wait_to_publish, wait_to_receive }
import tasks

locked port Orders = SharedRing<Int>

fn main() {
  with Orders = SharedRing<Int>.new(1, :overwrite) {
    reader = Orders.subscribe(:oldest)
    tasks.cancel_when(
      () => while wait_to_publish(Orders, 0) is :published {},
      () => _ = tasks.sleep(1ms),
    )

    tasks.cancel_when(
      () => while wait_to_receive(Orders, reader) is :ok(_) { Orders.publish(0) },
      () => _ = tasks.sleep(1ms),
    )
  }
}
