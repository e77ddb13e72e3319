# Notes

## Open questions about the spec
- **Should a full disk start thinning too?** It doesn't. The backlog is full when it reaches the operator's capacity, or when memory runs short. If the disk fills first, producers get `ERR down`, so the capacity has to fit the disk. Thinning has to write before it frees anything, and would use up the small reserve that lets batches be confirmed.
- **Do events get room of their own?** No. When nothing can be thinned, a new event is refused just as a reading is, and its producer has to keep it.
- **What if a sensor's allowed error is lowered?** Removed readings can't be brought back. A stretch that was thinned earlier keeps its error, and states it. The new limit binds all later thinning.
- **What if a sensor's clock goes back?** The reading is kept, and starts a new curve. Refusing it would let one wrong date, far in the future, shut the sensor out for good.

## Rules that must always hold
1. However often my readings are thinned, the curve that I get is never further from any of them than its sensor's allowed error.
2. No removed reading is further from its stretch than the error that the stretch states.
3. I get every pump and valve event that was accepted, once, and in the order in which it was accepted.
4. A batch that I've been handed stays exactly as it is until I confirm it.
5. What was answered with OK survives a crash or a power failure.
6. Nothing is thinned until space runs short, and a sensor is thinned only when the less important ones have nothing left to give.
7. A producer is told that the backlog is full only when no more can safely be removed.

## Other rules
- Once the backlog is full, thinning goes on until a tenth of the capacity is free, or nothing more can go. Producers wait meanwhile, but the records system is still served.
- Memory is short at 70% of its limit, less 8 MB. Thinning then goes on until it no longer is, and not just for a tenth. Memory comes back slowly while only a few sensors are thinned, so that may take most of the readings that can go.
- A sensor that's being thinned may lose readings up to its whole allowed error. Sensors of equal importance take turns, oldest readings first.
- "Safely" is judged from what's still known. A removed reading is assumed to be as far off as its stretch's error permits, so a stretch that was thinned more than once may state more than its true error. Errors are rounded up to a millionth.
- The backlog counts as full when no single reading can go, even if several together could.
- A sensor's first and newest readings are never removed. Nor are those on either side of a clock that stood still or went back.
- An open batch counts toward the capacity. There's one at a time, whichever records token fetched it, and it never expires.
- An event's name needn't be in the plant's file, and its time doesn't affect its place in the order.
- A sensor that's taken out of the plant's file has its waiting readings delivered, but no longer thinned. If it's put back, its curve carries on from them. If none is left by then, it counts as a new sensor.
- If the capacity is lowered below what's waiting, nothing is dropped. Producers are refused until thinning or confirming makes room.
- After a restart on a full disk, nothing may be saved until some space is freed. The open batch can still be fetched meanwhile, but the server won't start if the plant's file has changed.
- A connection that's silent for ten minutes is closed.
