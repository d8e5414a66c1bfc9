#!/bin/sh
# A program can rest claims of its own on the ring's. Its release then proves the ring's claims
# again, without the searches that are saved in proofs/, since `stet add` doesn't copy those.
set -eu
. test/helpers/new_program.sh

cat > src/main.stet <<'END'
import you/broadcast { Ring, Subscriber }

data Order { item: Text }

fn leave(edit orders: Ring<Order>, worker: Subscriber<Order>) -> Int {
  claim if orders.when_full == :refuse { result == 0 }

  orders.unsubscribe(worker)?.missed else 0
}

fn main() {
  var orders = Ring<Order>.new(1, :refuse)
  worker = orders.subscribe(:next)
  orders.publish(Order { item: "lamp" })
  Console.print("missed {leave(edit orders, worker)}")
}
END

stet release
out/main > printed
echo 'missed 0' | diff - printed
