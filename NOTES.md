# Notes

## Open questions
None.

## Rules that must always hold
1. I get events in the order they were published, and never the same one twice.
2. If I missed events, I'm told exactly how many before I get the next one.
3. What I've received, what I've missed and what's waiting for me add up to everything published
   since my starting point.
4. In a refusing ring, I never miss anything.
5. A publish is refused only because the ring is closed, or to protect an event that a subscriber
   hasn't read, and then it changes nothing.
6. What other subscribers do never moves my place, and an identifier that was given up never works
   again.
7. The ring's memory depends only on its capacity and the number of subscribers. A wait takes memory
   only while it lasts.
8. Nobody can read my events or end my subscription with an identifier from another ring.
9. A program that imports the package can be released, whichever calls it makes.
10. No task is left waiting once its call could go ahead, or the ring is closed, or its identifier
    is given up. But a waiting read waits for a running handler that has its identifier, even on a
    closed ring.
11. A wait that reports a time-out, a cancel or a closed ring has taken no delivery and added no
    event.
12. I'm told of the end only after every event since my starting point has been given to me or
    reported as missed.
13. If I leave and resume from the position that I was given, no event that I received comes again,
    and none is skipped without my being told.
14. A refused join changes nothing.
15. A read that's stopped by its memory limit has taken no delivery.
16. A waiting drain starts no delivery once its task is canceled or past its deadline.
17. A waiting publish is never held up or timed out while there's room for it and for everyone
    waiting ahead of it, and never takes room that one of them needs.

## Other rules
- "Unread" means unread by a current subscriber. With no subscribers, a refusing ring accepts
  everything and keeps the newest events for replay, and none is counted as missed.
- An identifier is safe from other rings at the price of a permission. An importer writes `may use
  tasks` and nothing more, and `subscribe` can't be called in a default or in pure code.
- A publish that doesn't wait drops a refused event. A waiting one gives its event back whenever it
  ends without publishing.
- A gap is a delivery of its own. So a reader that's a ringful behind, and receives once for each
  publish, gets only gaps.
- The failure for an identifier that doesn't work doesn't name its ring.
- A subscriber's starting point is the position of the first event that it's owed, counting accepted
  events from 0. Events from before it are never counted as missed.
- A subscriber's position is that of the first event that it has neither received nor been told it
  missed. So it stays before a gap until the gap is reported, though the counts already have it.
- Joining at a position makes a new subscriber that starts there, and has received nothing. In an
  overwriting ring, the events from there that are no longer held count as missed, and are its first
  delivery.
- A join is refused if its position is negative or beyond the number published. A refusing ring also
  refuses one whose event it no longer holds, since that subscriber would miss it (rule 4).
- Nothing is kept for a subscriber that has left, and a position doesn't say which ring it's from.
- An event counts as missed, and no longer as waiting, as soon as it's overwritten, even if the gap
  hasn't been reported yet.
- If more events are overwritten after a gap is reported, they're reported as another gap, so two
  reports can come in a row. No report is of 0 events.
- A latecomer that joins a full refusing ring at its oldest event blocks publishing until it has
  read that event, even for a publisher that was already waiting.
- A copy of a ring keeps the subscribers that it had, and each has its own place in both. An
  identifier that's handed out later works only in the copy that made it.
- Memory follows the largest number of subscribers that the ring has had at once, and doesn't shrink
  when they leave.
- Closing is for good, and closing again changes nothing. A closed ring refuses every publish as
  closed, even when it's also full. Reading, joining, replaying and leaving go on.
- A subscriber reaches the end once the ring is closed and it has had every delivery. The end is in
  no count, and every waiting read reports it at once from then on.
- A shared ring needn't take events that have a `cleanup`, and a program that tries doesn't compile.
- Room goes first to the publishers that have waited longest, and one that gives up holds nobody up.
  If there's room for several, their events may land in any order. With no subscribers, there's room
  for all.
- A publish that doesn't wait is accepted whenever there's room, even ahead of waiting ones. If it
  or a join takes room that they were given, the latest of them lose theirs, and keep their places.
- A waiting publisher whose core is busy keeps its room until it next runs, even if its time is up.
- If several tasks wait with one identifier, each delivery goes to just one of them.
- A wait whose identifier doesn't work, or is given up meanwhile, fails as not subscribed.
- While one task's handler runs, no other task reads with that identifier, since the delivery stays
  next in line if the handler fails. A read that doesn't wait finds nothing, and a waiting one waits
  for the handler, even if the ring is closed.
- An event that a handler has been lent counts as waiting until the handler returns, and then as
  received, even if it was overwritten meanwhile. If the handler fails, or is stopped by a panic or
  a limit, the event is unread.
- If another core overwrites an event while a read is copying it, the read reports a gap. But if
  the reader was a whole ringful behind, the event is treated as lent, and the read gets it.
- Leaving doesn't wait for a running handler. The final counts have the lent event as waiting, the
  position isn't past it, and the call fails as not subscribed once the handler returns. The event
  wasn't received, so it's lent again after resuming, even if the handler had finished its work.
- A shared ring's drain gives at most as many events as were waiting when it began, and may report
  a new gap before any of them. Its own time limit ends only the wait before it.
- A waiting drain that's canceled after a delivery succeeds with the number of events that it gave,
  which is 0 if it gave only a gap. A drain that doesn't wait takes no notice of a cancel.
- A drain doesn't let other tasks run between deliveries. So a cancel from another task reaches it
  only when its handler waits, though it always notices a deadline.
- A call with a time limit of zero or less tries once. It isn't waiting, so it holds nobody up.
- A task that's already canceled takes no delivery and adds no event by a waiting call, even if it
  wouldn't have to wait. It's still told of the end, a closed ring or an identifier that doesn't
  work.
- A time-out is only for the call's own limit. The task's deadline is reported as a cancel.
- A waiting publisher that's stopped by a panic or a limit holds nobody up, and its event is lost.
  Its place in line is freed later, at the latest when the line has doubled or its turn comes.
