# Notes

## Open questions about the spec
- **How much is "storage"?** The operator gives a capacity, counted in waiting readings and events. Thinning starts when that's reached. If the disk or the memory runs out first, producers are refused and nothing is thinned, so the capacity has to fit the machine.
- **Do events get room of their own?** No. When nothing can be thinned, a new event is refused just as a reading is, and its producer has to keep it.
- **What if a sensor's allowed error is lowered?** Removed readings can't be brought back. A stretch that was thinned earlier keeps its error, and states it. The new limit binds all later thinning.
- **What if a sensor's clock goes back?** The reading is kept, and starts a new curve. Refusing it would let one wrong date, far in the future, shut the sensor out for good.

## Rules that must always hold
1. However often my readings are thinned, the curve that I get is never further from any of them than its sensor's allowed error.
2. No removed reading is further from its stretch than the error that the stretch states.
3. I get every pump and valve event that was accepted, once, and in the order in which it was accepted.
4. A batch that I've been handed stays exactly as it is until I confirm it.
5. What was answered with OK survives a crash or a power failure.
6. Nothing is thinned until space runs short, and a sensor is thinned only when the less important ones have nothing left to give.
7. A producer is told that the backlog is full only when no more can safely be removed.
