#!/bin/sh
# A program can rest claims of its own on each of the ring's calls. Its release then proves the
# ring's claims again, without the searches in proofs/, which `stet add` doesn't copy.
set -eu
. test/helpers/new_program.sh

cat > src/main.stet <<'END'
import you/broadcast { Ring, SharedRing, Subscriber }

data Order { item: Text }

fn join(edit orders: Ring<Order>) -> Subscriber<Order> {
  claim orders.progress(result)?.waiting == orders.size()

  orders.subscribe(:oldest)
}

fn send(edit orders: Ring<Order>, take order: Order) {
  claim if orders.when_full == :overwrite and not orders.is_closed { succeeds }

  orders.publish(order)
}

fn has_news(orders: Ring<Order>, worker: Subscriber<Order>) -> Bool {
  claim if succeeds { result == (orders.position(worker) != orders.published) }

  orders.peek(worker) is not none
}

fn step(edit orders: Ring<Order>, worker: Subscriber<Order>) -> Bool {
  claim if succeeds and not result { orders.position(worker) == orders.published }

  orders.receive(worker) is not none
}

fn catch_up(edit orders: Ring<Order>, worker: Subscriber<Order>) {
  claim if succeeds { orders.position(worker) == orders.published }

  orders.drain(worker, _ => {})
}

fn leave(edit orders: Ring<Order>, worker: Subscriber<Order>) -> Int {
  claim if orders.when_full == :refuse { result == 0 }

  orders.unsubscribe(worker)?.missed else 0
}

fn rejoin(edit orders: Ring<Order>, worker: Subscriber<Order>) -> Subscriber<Order>? {
  claim if succeeds and result is some(resumed) {
    orders.position_of(resumed) == (old orders).position(worker)
  }

  orders.subscribe_at((try orders.leave(worker)).position)
}

fn has_workers(orders: Ring<Order>) -> Bool {
  claim result == (orders.subscriber_count() > 0)

  orders.slowest() is not none
}

fn finish(edit orders: Ring<Order>, worker: Subscriber<Order>) -> Bool {
  claim if succeeds { result == (orders.position(worker) == orders.published) }

  orders.close()
  orders.is_at_end(worker)
}

fn send_shared(edit orders: SharedRing<Order>, take order: Order) {
  claim if (old orders).is_closed() { fails }

  orders.publish(order)
}

fn join_shared(edit orders: SharedRing<Order>, position: Int) -> Subscriber<Order> {
  claim if succeeds { orders.position_of(result) == position }

  orders.subscribe_at(position)
}

fn main() {
  var shared = SharedRing<Order>.new(1, :refuse)
  send_shared(edit shared, Order { item: "kettle" })
  _ = join_shared(edit shared, 0)

  var orders = Ring<Order>.new(2, :refuse)
  first = join(edit orders)
  worker = rejoin(edit orders, first) else panic("the worker was subscribed")
  for item in ["lamp", "rug"] { send(edit orders, Order { item }) }
  Console.print("{step(edit orders, worker)} {has_news(orders, worker)} {has_workers(orders)}")
  catch_up(edit orders, worker)
  Console.print("{has_news(orders, worker)} {finish(edit orders, worker)}")
  Console.print("missed {leave(edit orders, worker)}")
}
END

stet release
out/main > printed
printf 'true true true\nfalse true\nmissed 0\n' | diff - printed
