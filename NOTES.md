# Notes

## Open questions
Does rule 12 cover an importer's own claims about a `SharedRing`? Today, a program that rests a
claim on `subscribe_at`'s and also calls `leave` can't be released. The claim of `Line.drop_stopped`
needs a search from proofs/, which importers don't get. Listing the stopped publishers and removing
each is proved at once, but would allocate after a read has moved past its event, which risks rule 7.

## Rules that must always hold
1. I get events in the order they were published, and never the same one twice. If I missed any, I'm
   told exactly how many before I get the next one. All of that still holds if I leave and resume
   from the position that I was given.
2. What I've received, what I've missed and what's waiting for me add up to everything published
   since my starting point.
3. In a refusing ring, I never miss anything.
4. I'm told of the end only after every event since my starting point has been given to me or
   reported as missed.
5. What other subscribers do never moves my place. An identifier from another ring can't read my
   events or end my subscription, and one that was given up never works again.
6. A publish is refused only because the ring is closed, or to protect an event that a subscriber
   hasn't read.
7. A refused publish or join changes nothing. A wait that reports a time-out, a cancel or a closed
   ring, or a read that's stopped by its memory limit, has taken no delivery and added no event.
8. No task is left waiting once its call could go ahead, or the ring is closed, or its identifier
   is given up. But a waiting read waits for a running handler that has its identifier, even on a
   closed ring.
9. A waiting publish is never held up or timed out while there's room for it and for everyone
   waiting ahead of it, and never takes room that one of them needs.
10. A waiting drain starts no delivery once its task is canceled or past its deadline.
11. The ring's memory depends only on its capacity and the number of subscribers. A wait takes
    memory only while it lasts.
12. A program that imports the package can be released, whichever calls it makes.

## Other rules
These are the ones that neither SPEC.md nor README.md gives.

### Joining
- `subscribe` uses tasks, so it can't be called in a default or in pure code.
- A subscriber's starting point is the position of the first event that it's owed. It begins with
  nothing received, even if it's resuming, and earlier events are never counted as missed.
- With no subscribers, a refusing ring has room for every publisher, and keeps the newest events for
  replay. A latecomer that joins a full one at its oldest event blocks publishing until it has read
  that event, even for a publisher that was already waiting.
- A copy of a ring keeps the subscribers that it had, and each has its own place in both. An
  identifier that's handed out later works only in the copy that made it.
- Memory follows the largest number of subscribers that the ring has had at once, and doesn't shrink
  when they leave.

### Gaps and counts
- An event counts as missed, and no longer as waiting, as soon as it's overwritten. If that's after
  a gap was reported, it's in another gap, so two reports can come in a row, and a reader that's a
  ringful behind and receives once for each publish gets only gaps. No report is of 0 events.
- An event that a handler has been lent counts as waiting until the handler returns, even if it's
  overwritten or its subscriber leaves meanwhile. If a panic or a limit stops the handler, the event
  is unread, just as if the handler had failed.
- If another core overwrites an event while a read is copying it, the read reports a gap. But if
  the reader was a whole ringful behind, the event still counts as waiting, and the read gets it.
- The end is in no count, and once a subscriber has reached it, every waiting read reports it at
  once.

### Sharing a ring
- If several tasks read with one identifier, each delivery goes to just one of them. While one's
  handler runs, a read that doesn't wait finds nothing.
- A drain gives at most as many events as were waiting when it began, and may report a new gap
  before any of them. Its own time limit ends only the wait before it.
- If a join, or a publish that doesn't wait, takes room that waiting publishers were given, the
  latest of them lose theirs, and keep their places.
- A waiting publisher whose core is busy keeps its room until it next runs, even if its time is up.
- A waiting publisher that gives up, or is stopped by a panic or a limit, holds nobody up. A stopped
  one's event is lost, and its place in line is freed at the latest when the line has doubled or its
  turn comes.
- A task that's already canceled takes no delivery and adds no event by a waiting call, even if it
  wouldn't have to wait. It's still told of the end, a closed ring or an identifier that doesn't
  work.
