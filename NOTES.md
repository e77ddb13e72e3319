# Notes

## Open questions about the spec
None.

## Rules that must always hold
1. However often my readings are thinned, the curve that I get is never further from any of them than its sensor's allowed error. Discarded readings are no part of the curve.
2. No reading that thinning removed is further from its stretch than the error that the stretch states.
3. I get every pump and valve event that was accepted, once, and in the order in which it was accepted.
4. A batch that I've been handed stays exactly as it is until I confirm it.
5. What was answered with OK survives a crash or a power failure.
6. Nothing is thinned until a message has no room, or memory is short. Of the sensors that may be thinned for it, one is thinned only when the less important ones have nothing left to give.
7. A message is refused as full only when it has no room or memory is short, and no sensor that may be thinned for it has a reading that can safely go.
8. A busy producer can't keep my message waiting by taking the room that thinning frees.
9. While a sensor or the events hold less than their reserve, their next message is never refused as full, whatever others have sent, unless memory is short or an edit has overdrawn the shared room.
10. Unless memory is short, no sensor is thinned below its reserve for another's sake.
11. With no reserves, every answer is as it was before there were reserves.
12. A discarded reading is never delivered afterward, not even as the start of a stretch or after a crash.
13. DISCARD never touches an event or another sensor's readings. It leaves the open batch alone, and out of its count.
14. No producer's message is ever taken for one that another token in the same list sent.
15. Producers can't keep the records system from collecting what's waiting, by taking either the disk or the connections.
16. Making freed places usable never loses, alters or reorders anything that's waiting, even in a crash.

## Other rules
- DISCARD takes the readings that were waiting when it began, newest first and a few thousand at a time, and others are served in between. A reading that's accepted meanwhile stays, and starts the new curve. One that's fetched meanwhile stays too.
- Once any of a sensor's readings have been discarded, its next starts a new curve, even if some are left, or the sensor is edited or taken out and put back first.
- All producers wait while thinning goes on, even those with room, but the records system is still served. Thinning that has begun is finished for the same holder, even if its producer hangs up or the server restarts. If an edit has left that holder no places at all, it ends once the backlog is within its capacity.
- Memory is short at 70% of its limit, less 8 MB. Thinning then goes on until it no longer is, and not just for a tenth. Little memory comes back while only a few sensors are thinned, and none while the store rewrites its log. So that may take all of the readings that can go, and a reload comes only after that. `ERR full` may outlast a delivery for the length of a rewrite.
- While the disk is short, every message gets `ERR down`, even one that's out of turn or within its reserve. A producer may first wait for the log to be rewritten, which is done again only once a tenth of the backlog has come or gone. Other producers may be refused meanwhile.
- A sensor that's being thinned may lose readings up to its whole allowed error. Among sensors of equal importance, the one with the oldest reading that might still go is next. So they don't lose equal shares, and a steady one may lose all of its own first.
- A reading goes only if it's near enough to the line between its two neighbors, and a run doesn't go when no single one can. With 0.5 allowed, 0, 0.4, -0.4, 0 has nothing to spare.
- Errors are rounded up to a millionth, and are cautious: a removed reading is assumed to be as far off as its stretch's error permits. So a stretch that was thinned more than once may state more than its true error, and producers may be refused while the true curve has slack.
- If a sensor's allowed error is lowered, a stretch that was thinned earlier keeps its error, and states it. The new limit binds all later thinning.
- If a sensor's clock stands still or goes back, the reading is kept, and starts a new curve. So a sensor that sends each time twice is never thinned.
- A sensor's first and newest readings are never thinned away. Nor are those on either side of a discard, or of a clock that stood still or went back.
- An open batch counts toward the capacity, and toward what its holders hold. There's one at a time, whichever records token fetched it, and it never expires.
- An event's name needn't be in the plant's file, and its time doesn't affect its place in the order.
- A sensor that's taken out of the plant's file has its waiting readings delivered, but no longer thinned, and they use the shared room. If it's put back, its curve carries on from them, unless a discard has ended it. If none is left by then, it counts as a new sensor.
- If the capacity is lowered below what's waiting, or an edit overdraws the shared room, nothing is dropped. A message with no room is refused until thinning, confirming or discarding makes some.
- On a disk that something else has filled, nothing can be saved until some space is freed after a power failure, after about one in 25 other restarts, or if the disk copies on write. Only the open batch can be fetched meanwhile, and the server won't start if the plant's file has changed.
- A connection that's silent for ten minutes is closed.
