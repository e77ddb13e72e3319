# Notes

## Open questions about the spec
None.

## Rules that must always hold
1. However often my readings are thinned, none is further from the curve that I get than its stretch states, or than its sensor's allowed error. Discarded readings are no part of the curve.
2. I get every pump and valve event that was accepted, once, and in the order in which it was accepted.
3. A batch that I've been handed stays exactly as it is until I confirm it.
4. What was answered with OK survives a crash or a power failure. A reload never loses, alters or reorders anything that's waiting, even if one of those interrupts it.
5. Nothing is thinned until a message has no room, or memory is short. Unless memory is short, no sensor is thinned below its reserve for another's sake. Of the sensors that may be thinned, one is thinned only when the less important ones have nothing left to give.
6. A message is refused as full only when it has no room or memory is short, and no sensor that may be thinned for it has a reading that can safely go. While a sensor or the events hold less than their reserve, their next message has room, whatever others have sent, unless an edit has overdrawn the shared room.
7. DISCARD removes and counts only its own sensor's readings, and none in the open batch. A discarded reading is never delivered afterward, not even as the start of a stretch or after a crash.
8. No producer's message is ever taken for one that another token in the same list sent.
9. A busy producer can't keep my message waiting by taking the room that thinning frees.
10. Producers can't keep the records system from collecting what's waiting, by taking either the disk or the connections.

## Other rules
- A value may be sent with a plus sign, an exponent or spare zeros, or with no zero before its point. It's delivered in its plainest form, so `1e3` comes as `1000`.
- An event's name needn't be in the plant's file, and its time doesn't affect its place in the order.
- All producers wait while thinning goes on, even those with room, but the records system is still served. Thinning that has begun is finished for the same holder, even if its producer hangs up or the server restarts. If an edit has left that holder no places at all, it ends once the backlog is within its capacity.
- A sensor that's being thinned may lose readings up to its whole allowed error. Among sensors of equal importance, the one with the oldest reading that might still go is next. So they don't lose equal shares, and a steady one may lose all of its own first.
- A run of readings doesn't go when no single one can. With 0.5 allowed, 0, 0.4, -0.4, 0 has nothing to spare. A sensor that sends each time twice is never thinned either, since each reading is the first or last of a curve.
- Errors are rounded up to a millionth, and a stretch that was thinned more than once may state more than its true error.
- If a sensor's allowed error is lowered, a stretch that was thinned earlier keeps its error, and states it. The new limit binds all later thinning.
- If the capacity is lowered below what's waiting, nothing is dropped. A message with no room is refused until thinning, confirming or discarding makes some.
- A sensor that's taken out of the plant's file still has its waiting readings delivered. If it's put back, its curve carries on from them, unless a discard has ended it. If none is left by then, it counts as a new sensor.
- DISCARD takes the readings that were waiting when it began, newest first and a few thousand at a time, and others are served in between. A reading that's accepted meanwhile stays, and starts the new curve. One that's fetched meanwhile stays too.
- Memory is short at 70% of its limit, less 8 MB. Thinning then goes on until it no longer is, and not just for a tenth. Little memory comes back while only a few sensors are thinned, and none while the store rewrites its log. So that may take all of the readings that can go, and a reload comes only after that. `ERR full` may outlast a delivery for the length of a rewrite.
- While the disk is short, every message gets `ERR down`, even one that's out of turn or within its reserve. A producer may first wait for the log to be rewritten, which is done again only once a tenth of the backlog has come or gone. Other producers may be refused meanwhile.
- On a disk that something else has filled, nothing can be saved until some space is freed after a power failure, after about one in 25 other restarts, or if the disk copies on write. Only the open batch can be fetched meanwhile, and the server won't start if the plant's file has changed.
