# Notes

## Open questions
- **Is an event "unread" if nobody is subscribed?** The spec says that a refusing ring won't
  "displace anything unread". We take that to mean unread by a current subscriber. So with no
  subscribers a refusing ring accepts everything, and keeps the newest events for replay. Otherwise
  an event that's older than every subscriber would block the ring for good. A pipeline that must
  lose nothing has to subscribe before it publishes, and keep its identifier when a worker restarts.
  Otherwise events can go unread, and none is counted as missed. The other way would be to refuse
  until somebody has read the oldest event.
- **Is a safe identifier worth a grant?** Code with no grant gives equal rings equal identifiers, so
  one ring's identifier could take an event from another ring's subscriber, unnoticed. We chose to
  rule that out, and so an importer has to write `may use tasks`, and `subscribe` can't be called in
  a default or in pure code. The other way would be for callers to give each ring a name of its own.
- **Should a refused event be handed back?** It's dropped, so one that can't be copied is lost.
  Asking `can_publish` first isn't enough if another task can publish in between. The other way
  would be a call that makes the event only once there's room, or that returns it.
- **Should `receive` give a gap and the next event together?** A gap takes a call of its own. So a
  reader that's a ringful behind, and calls `receive` once for each publish, gets only gaps and
  never an event. `drain` with `max_events` avoids that.
- **Should `NotSubscribed` say whose it is?** If a `drain`'s handler reads another ring, and fails
  with that ring's `NotSubscribed`, it looks as if the drained subscriber had gone. A caller that
  then subscribes again leaves the old subscriber blocking a refusing ring.

## Rules that must always hold
1. I get events in the order they were published, and never the same one twice.
2. If I missed events, I'm told exactly how many before I get the next one.
3. What I've received, what I've missed and what's waiting for me add up to everything published
   since my starting point.
4. In a refusing ring, I never miss anything.
5. A publish is refused only to protect an event that a subscriber hasn't read, and then it changes
   nothing.
6. What other subscribers do never moves my place, and an identifier that was given up never works
   again.
7. The ring's memory depends only on its capacity and the number of subscribers.
8. Nobody can read my events or end my subscription with an identifier from another ring.
9. A program that imports the package can be released, whichever calls it makes.

## Other rules
- A subscriber's starting point is the position of the first event that it's owed, counting accepted
  events from 0. Events from before it are never counted as missed.
- An event counts as missed, and no longer as waiting, as soon as it's overwritten, even if the gap
  hasn't been reported yet.
- If more events are overwritten after a gap is reported, they're reported as another gap, so two
  reports can come in a row. No report is of 0 events.
- A latecomer that replays a full refusing ring blocks publishing until it has read the oldest
  event.
- A copy of a ring keeps the subscribers that it had, and each has its own place in both. An
  identifier that's handed out later works only in the copy that made it.
- Memory follows the largest number of subscribers that the ring has had at once, and doesn't shrink
  when they leave.
