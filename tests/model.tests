// Compares the ring with a plain model of SPEC.md, through the interface that a user sees.
import broadcast {
  Closed, Delivery, Departure, Full, NoLongerHeld, NoSuchPosition, NotSubscribed, Progress, Ring,
  Start, Subscriber, WhenFull,
}

// In the model, each reader has its own queue of the events that it's waiting for.
data Reader {
  start: Int,
  waiting: List<Int>,
  received: Int = 0,
  missed: Int = 0,
  unreported: Int = 0,
}

// An event is its own serial number, so no two are alike. A reader that has left is none.
data Model {
  capacity: Int,
  when_full: WhenFull,
  published: Int = 0,
  is_closed: Bool = false,
  held: List<Int> = [],
  readers: List<Reader?> = [],
}

fn Model.publish(edit self) -> Bool {
  if @is_closed { return false }
  if @held.size == @capacity {
    oldest = @held[0]
    is_unread = @readers.any(entry => entry is some(reader) and reader.waiting.has(oldest))
    if is_unread and @when_full == :refuse { return false }

    _ = @held.remove(0)
    for edit entry in @readers {
      if edit entry is some(reader) and reader.waiting.has(oldest) {
        reader.waiting.retain(event => event != oldest)
        reader.missed += 1
        reader.unreported += 1
      }
    }
  }

  @held.push(@published)
  for edit entry in @readers {
    if edit entry is some(reader) { reader.waiting.push(@published) }
  }

  @published += 1
  true
}

fn Model.subscribe(edit self, start: Start) {
  waiting: List<Int> = if start == :oldest { @held } else { [] }
  @readers.push(Reader { start: @published - waiting.size, waiting })
}

// Returns the reader that would start at a position. It has lost what's no longer held.
fn Model.reader_at(self, position: Int) -> Reader? {
  if position < 0 or position > @published { return none }
  waiting = @held.filter(event => event >= position)
  lost = @published - position - waiting.size
  Reader { start: position, waiting, missed: lost, unreported: lost }
}

fn Reader.receive(edit self) -> Delivery<Int>? {
  if @unreported > 0 { return :missed(replace(edit @unreported, 0)) }
  if @waiting.is_empty() { return none }
  @received += 1
  :event(@waiting.remove(0))
}

fn Reader.progress(self) -> Progress {
  Progress { start: @start, received: @received, missed: @missed, waiting: @waiting.size }
}

fn Reader.position(self) -> Int { @start + @received + @missed - @unreported }

fn Reader.departure(self) -> Departure {
  Departure { position: @position(), progress: @progress() }
}

fn Reader.lag(self) -> Int { @unreported + @waiting.size }

// A Pick chooses one of the identifiers handed out so far, whether or not it's still in use.
type Pick = u8
type Burst = Int where 1 <= it <= 6
type Limit = Int where 0 <= it <= 6

// How far a position is behind the number published.
type Lag = Int where -2 <= it <= 8
type SmallCapacity = Int where 1 <= it <= 5

type Step =
  | publish(Burst)
  | subscribe(Start)
  | subscribe_behind(Lag)
  | unsubscribe(Pick)
  | leave(Pick)
  | receive(Pick)
  | drain(Pick, Limit)
  | use_stranger(Pick)
  | close

// The ring and the model, with an identifier for each of the model's readers. The `strangers` come
// from a second ring that has the same comings and goings, so each is as like a subscriber's
// identifier as it can be.
type Pair {
  ring: Ring<Int>,
  model: Model,
  subscribers: List<Subscriber<Int>> = [],
  other_ring: Ring<Int> = Ring.new(1, :refuse),
  strangers: List<Subscriber<Int>> = [],
}

fn Pair.new(capacity: SmallCapacity, when_full: WhenFull) -> Pair {
  Pair { ring: Ring.new(capacity, when_full), model: Model { capacity, when_full } }
}

fn Pair.picked(self, pick: Pick) -> Int? {
  if @subscribers.is_empty() { none } else { Int(pick) % @subscribers.size }
}

fn Pair.take_step(edit self, step: Step) {
  match step {
    :publish(burst) => for _ in 0..burst { @publish() }
    :subscribe(start) => @subscribe(start)
    :subscribe_behind(lag) => @subscribe_at(@model.published - lag)
    :unsubscribe(pick) => if @picked(pick) is some(index) { @unsubscribe(index) }
    :leave(pick) => if @picked(pick) is some(index) { @leave(index) }
    :receive(pick) => if @picked(pick) is some(index) { @receive(index) }
    :drain(pick, limit) => if @picked(pick) is some(index) { @drain(index, limit) }
    :use_stranger(pick) => if @picked(pick) is some(index) { @use_stranger(index) }
    :close => @close()
  }

  @expect_agreement()
}

fn Pair.publish(edit self) {
  event = @model.published
  is_accepted = @model.publish()
  expect @ring.can_publish() == is_accepted
  if is_accepted {
    @ring.publish(event)
  } else if @model.is_closed {
    expect @ring.publish(event) fails Closed {}
  } else {
    expect @ring.publish(event) fails Full {}
  }
}

fn Pair.close(edit self) {
  @ring.close()
  @model.is_closed = true
}

fn Pair.subscribe(edit self, start: Start) {
  subscriber = @ring.subscribe(start)
  expect not @subscribers.has(subscriber)
  @subscribers.push(subscriber)
  @model.subscribe(start)
  @strangers.push(@other_ring.subscribe(start))
}

fn Pair.subscribe_at(edit self, position: Int) {
  match @model.reader_at(position) {
    none => { expect @ring.subscribe_at(position) fails NoSuchPosition {} }
    some(reader) if reader.missed > 0 and @model.when_full == :refuse => {
      expect @ring.subscribe_at(position) fails NoLongerHeld {}
    }
    some(reader) => {
      subscriber = @ring.subscribe_at(position)
      expect not @subscribers.has(subscriber)
      @subscribers.push(subscriber)
      @model.readers.push(reader)
      @strangers.push(@other_ring.subscribe_at(0))
    }
  }
}

fn Pair.unsubscribe(edit self, index: Int) {
  reader = @model.readers[index].take()
  expect @ring.unsubscribe(@subscribers[index]) == reader?.progress()
  @other_ring.unsubscribe(@strangers[index])
}

fn Pair.leave(edit self, index: Int) {
  reader = @model.readers[index].take()
  expect @ring.leave(@subscribers[index]) == reader?.departure()
  @other_ring.unsubscribe(@strangers[index])
}

fn Pair.receive(edit self, index: Int) {
  if edit @model.readers[index] is some(reader) {
    expected = reader.receive()
    expect @ring.peek(@subscribers[index]).map(delivery => owned(delivery)) == expected
    expect @ring.receive(@subscribers[index]) == expected
  } else {
    expect @ring.receive(@subscribers[index]) fails NotSubscribed {}
  }
}

fn Pair.drain(edit self, index: Int, limit: Limit) {
  if edit @model.readers[index] is some(reader) {
    goal = reader.received + limit
    var expected = List<Delivery<Int>>(), got = List<Delivery<Int>>()
    while reader.received < goal and reader.receive() is some(delivery) { expected.push(delivery) }
    @ring.drain(@subscribers[index], delivery => got.push(owned(delivery)), limit)
    expect got == expected
  } else {
    expect @ring.drain(@subscribers[index], _ => {}, limit) fails NotSubscribed {}
  }
}

fn Pair.use_stranger(edit self, index: Int) {
  stranger = @strangers[index]
  expect @ring.peek(stranger) fails NotSubscribed {}
  expect @ring.receive(stranger) fails NotSubscribed {}
  expect @ring.drain(stranger, _ => {}) fails NotSubscribed {}
  expect @ring.is_at_end(stranger) fails NotSubscribed {}
  expect @ring.progress(stranger) is none and @ring.unsubscribe(stranger) is none
  expect @ring.position_of(stranger) is none and @ring.leave(stranger) is none
}

fn owned(delivery: Delivery<read Int>) -> Delivery<Int> {
  match delivery {
    :event(event) => :event(event)
    :missed(gap) => :missed(gap)
  }
}

fn Pair.expect_agreement(self) {
  expect @ring.published == @model.published and @ring.size() == @model.held.size
  expect @ring.is_closed == @model.is_closed
  for index, subscriber in @subscribers {
    expect @ring.progress(subscriber) == @model.readers[index]?.progress()
    expect @ring.position_of(subscriber) == @model.readers[index]?.position()
    if @model.readers[index] is some(reader) {
      expect @ring.is_at_end(subscriber) == (@model.is_closed and reader.lag() == 0)
    } else {
      expect @ring.is_at_end(subscriber) fails NotSubscribed {}
    }
  }

  lags = @model.readers.filter_map(reader => reader?.lag())
  expect @ring.subscriber_count() == lags.size
  slowest_lag = @ring.slowest().map(subscriber => @lag_of(subscriber))
  expect slowest_lag == lags.max()
}

fn Pair.lag_of(self, subscriber: Subscriber<Int>) -> Int {
  index = @subscribers.find(subscriber) else panic("the ring made up a subscriber")
  @model.readers[index]?.lag() else panic("the ring named a subscriber that has left")
}

test "any calls agree with the model" (capacity: SmallCapacity, mode: WhenFull, steps: List<Step>) {
  var pair = Pair.new(capacity, mode)

  // Closing is for good, so the steps run without it first, or few runs would publish much.
  for step in steps {
    if step is not :close { pair.take_step(step) }
  }

  for step in steps { pair.take_step(step) }
}

test "every run of five calls on a tiny ring agrees with the model" {
  explore(Pair.new(each(1, 2), each(WhenFull.all)), 5)
}

fn explore(pair: Pair, depth: Int) {
  if depth == 0 { return }
  steps: List<Step> = [
    :publish(1),
    :publish(2),
    :subscribe(:next),
    :subscribe(:oldest),
    :subscribe_behind(2),
    :unsubscribe(0),
    :receive(0),
    :receive(1),
    :drain(0, 1),
    :close,
  ]

  for step in steps {
    var next = copy pair
    next.take_step(step)
    explore(next, depth - 1)
  }
}
