# Notes

## Open questions about the spec
- **Should a full disk start thinning too?** It doesn't. The backlog is full when it reaches the operator's capacity, or when memory runs short. If the disk fills first, producers get `ERR down`, so the capacity has to fit the disk. Thinning has to write before it frees anything, and would use up the small reserve that lets batches be confirmed.
- **Do events get room of their own?** No. When nothing can be thinned, a new event is refused just as a reading is, and its producer has to keep it.
- **What if a sensor's allowed error is lowered?** Removed readings can't be brought back. A stretch that was thinned earlier keeps its error, and states it. The new limit binds all later thinning.
- **What if a sensor's clock goes back?** The reading is kept, and starts a new curve. Refusing it would let one wrong date, far in the future, shut the sensor out for good. But if the records system sorts a late reading into a stretch that was already thinned, its curve there can be beyond the allowed error. And a sensor that sends each time twice is never thinned.
- **Should a run of readings go when no single one can?** It doesn't, since the spec speaks of a line between a reading's neighbors. With 0.5 allowed, 0, 0.4, -0.4, 0 counts as full, though the middle two could go together. Searching for such runs would make each refusal slower.
- **Is a cautious error good enough?** A removed reading is assumed to be as far off as its stretch's error permits. So a stretch that was thinned more than once may state more than its true error, and producers may be refused while the true curve has slack. Knowing better means saving more for each stretch.

## Rules that must always hold
1. However often my readings are thinned, the curve that I get is never further from any of them than its sensor's allowed error.
2. No removed reading is further from its stretch than the error that the stretch states.
3. I get every pump and valve event that was accepted, once, and in the order in which it was accepted.
4. A batch that I've been handed stays exactly as it is until I confirm it.
5. What was answered with OK survives a crash or a power failure.
6. Nothing is thinned until space runs short, and a sensor is thinned only when the less important ones have nothing left to give.
7. A producer is told that the backlog is full only when no more can safely be removed.
8. A busy producer can't keep my message waiting by taking the room that thinning frees.

## Other rules
- Once the backlog is full, thinning goes on until a tenth of the capacity is free, or nothing more can go. Producers wait meanwhile, but the records system is still served.
- Memory is short at 70% of its limit, less 8 MB. Thinning then goes on until it no longer is, and not just for a tenth. Little memory comes back while only a few sensors are thinned, and none while the store rewrites its log. So that may take most of the readings that can go, and `ERR full` may outlast a delivery for the length of a rewrite.
- A sensor that's being thinned may lose readings up to its whole allowed error. Among sensors of equal importance, the one with the oldest reading that might still go is next. So they don't lose equal shares, and a steady one may lose all of its own first.
- Errors are rounded up to a millionth.
- A sensor's first and newest readings are never removed. Nor are those on either side of a clock that stood still or went back.
- An open batch counts toward the capacity. There's one at a time, whichever records token fetched it, and it never expires.
- An event's name needn't be in the plant's file, and its time doesn't affect its place in the order.
- A sensor that's taken out of the plant's file has its waiting readings delivered, but no longer thinned. If it's put back, its curve carries on from them. If none is left by then, it counts as a new sensor.
- If the capacity is lowered below what's waiting, nothing is dropped. Producers are refused until thinning or confirming makes room.
- On a full disk, batches can still be fetched and confirmed. But after a power failure, or on a disk that copies on write, nothing can be saved until some space is freed. Only the open batch can be fetched meanwhile, and the server won't start if the plant's file has changed.
- A connection that's silent for ten minutes is closed.
