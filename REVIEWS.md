# Reviews

## 2027-01-07, at ea0fee2
I ran the built server over real connections, and found two bugs.

**What I tried, without finding more:**
- Odd values, times and line endings, lines at the limit or cut off, bad plant files, and 900 strangers' connections.
- About 1,700 random runs of 300 steps, which sent, fetched, confirmed, discarded, killed the server and edited the plant's file. All that was delivered was set beside all that was sent, in exact fractions.
- 16 busy producers with 5,000 sensors, and two DISCARDs at once beside a producer and a fetcher.
- 4 million entries, 100,000 sensors, a stop during a discard, and restarts with memory full.
- A second server on the same data, also through a link, and a log that was halved, zeroed, altered or removed. Each was refused at startup.

I didn't try a real full disk or a power failure. A limit on file size stood in for the first.

### Bug 1: an event is lost, but looks saved, when two tokens have the same name
**Input.** Start with `PRODUCER_TOKENS=plc:A,plc:B`, where A and B are different tokens, as an owner might to give a PLC's events a token of their own. Sign in with each, and both get `OK 1`. On A, send `READING 1 flow 1 5`, which gets `OK 1`. On B, send `PUMP 1 p1 2 on`.

**Right answer.** `OK 1`, and the event is delivered, since README.md says "Each token has its own numbers". Or else the server refuses to start with those tokens.

**What it did.** It started with no warning. The event got `ERR expected 2`, which README.md says "means that all before m are saved", so a producer would drop it. `FETCH 10` gave only `READING flow 1 5`.

Likewise, a token that had sent two events signed in with `OK 1` once its name was changed, so a producer would send them again. A new token under the old name got `OK 3`.

### Bug 2: while memory is short, the places that DISCARD frees can't be used
**Input.** Start with `STET_MEMORY=64M`, a capacity of 10,000,000, an `event_reserve` of 500, and 20 sensors, rain and s1 to s19, each with an allowed error of 0.5. Send a reading from each in rotation, with each sensor's values 0 and 9 by turns, until `ERR full`. That comes after about 765,000. `DISCARD rain` gets `OK` with a count of about 38,000. Then send `PUMP` events.

**Right answer.** `OK`, for about as many as were discarded. TICKET.md says "Their places are free at once. It has to work when the backlog is full or memory is short", and README.md says that it "frees their places, even if the backlog is full or memory is short".

**What it did.** The very next event got `ERR full`. Over the next three minutes, each retry got about 200 in, much as retries did before the discard. The store wasn't rewriting its log. So the readings were gone for good, and the events were still refused. Room came back after a restart.

It's the same at 32M and 128M. The more of the backlog is rain's, the more comes back: in time, about 40% of its places if it sent a tenth of the readings, and nearly all if it sent four fifths.

### Named gaps, for the owner to decide
I saw each of these. README.md or NOTES.md gives them, but they could hurt a user.
- **A full disk thins nothing,** though SPEC.md says "when storage fills". With files limited to 3 MB, steady readings got `ERR down` after 63,955, when nearly all of them could have gone. None was lost.
- **Short memory overrides the reserves.** An event got `ERR full` while ROOM showed `EVENTS 0 500`. Short memory also thins far more than a tenth: with 5,000 sensors in 32 MB, 700,000 steady readings became 27,968. With 20,000 sensors and 32 MB full, editing every sensor's settings left a server that wouldn't start ("memory is full").
- **DISCARD leaves the open batch.** With a capacity of 6 and six of rain's readings fetched, `DISCARD rain` got `OK 0`, an event still got `ERR full`, and the noise was still delivered. This is the open question in NOTES.md.
- **Nothing marks a discard's gap.** Rain's 0 at time 1 was delivered, its 50 at time 2 was discarded, and its 0 at time 3 came as a plain `READING`. The records show a flat line unless someone notes the gap by hand.
- **Messages are refused while the curves have slack.** A sensor that sends each time twice is never thinned. Nor is a steady one that has left the plant's file, whose readings then shut out an event. And with noise of 0.2 either way, 0.5 allowed and a capacity of 1,000, `ERR full` came after 412,656 readings, though one line would do for all of them.
- **Nothing checks the rows that are on disk.** With the last 300 bytes cut off its log, the server started with 16 of 20 acknowledged events, and said so only in a logged warning. When its data folder was swapped for a copy while it ran, one more event got `OK` before `ERR down`, and was missing after a restart.

## 2027-01-07, at 0d064a8
I ran the same code where the review above hadn't, and found one more bug, and a wider case of bug 2. Neither lost anything that was acknowledged.

**What I tried, without finding more:**
- Disks of 4 to 60 MB that filled, with producers retrying, deliveries, discards and restarts. Also 4 million readings through a capacity of 10,000 on a disk of 20 MB, which never filled.
- Failing writes, failing syncs and a sync of 12 seconds, beside four producers and a fetcher. Every event came once and in order, and every reading was accounted for.
- An outage of 10 million readings, with a capacity of a million, the longest names and the 440 MB that README.md advises. Memory peaked at 204 MB. The disk peaked at 844 MB, which is over README.md's "up to 640 MB", but within twice that.
- The time that thinning takes, for steady, noisy and curved readings: under 2 seconds with a million waiting, and under 5 once the capacity was lowered to 10,000.
- With memory full: 25 producers at once, 250,000 retries, a DISCARD while the log was being rewritten, ROOM for 50,000 sensors, and 500 FETCHes or ROOMs sent without waiting.
- Data from the builds at 4e906e1 and 9f7567f, with a batch open, and then going back. They refused the newer data, and left it usable.
- Names that begin with one another or differ only in case, clients that close their sending side early, and odd lists of tokens.

The full disk wasn't real. I traced the unchanged program, failed its writes with ENOSPC once its data folder had used a set number of blocks, and reported free space to match. I didn't try a power failure.

### Bug 3: README.md's cure for a full disk fails while producers are catching up
**Input.** Start on a disk of 20 MB, with a capacity of 1,000,000 and two sensors, a and b, each with an allowed error of 0.5. One producer has 750,000 readings to send, from a and b in rotation, with each sensor's values 0 and 9 by turns. After `ERR down` it signs in again every second, and goes on from the number in the reply. That first happens after 335,000. Fetch and confirm batches of 1,000 until those get `ERR down` too, which is after 118. Then do as README.md says: enlarge the disk to 40 MB, wait a minute, and sign in again.

**Right answer.** The backlog is delivered. TICKET.md asks "how to get delivery going again", and README.md gives just those steps. It doesn't say to stop the producers, who will have been keeping all that was refused.

**What it did.** Within ten seconds the producer had taken all of the new space. After the minute, 107 batches were delivered, and then both sides got `ERR down` again, with 492,248 waiting where there had been 217,000. Five minutes later nothing had moved.

The cure worked when the producer had only 300,000 left to send, which didn't fill the new space. Doubling the disk again, to 80 MB, let it finish, and all 750,000 were then delivered in order.

### Bug 2 again: much of what thinning frees can't be used either
**Input.** Start with `STET_MEMORY=64M`, a capacity of 10,000,000, an `event_reserve` of 500, and 20 sensors of equal importance, each with an allowed error of 0.5. Send a reading from each in rotation, at random between 49.6 and 50.4, until `ERR full`. That comes after about 2,070,000. Then send `PUMP` events.

**Right answer.** `OK`. Some 630,000 entries had fitted earlier, and thinning had left only 441,817.

**What it did.** The next event got `ERR full`. About 15,000 got in over two minutes, and by then only 150 at each retry, though the log had been rewritten. After a restart with the same limit, 309,455 more were accepted at once. NOTES.md warns of this only "while only a few sensors are thinned" or during a rewrite. So a cure for bug 2 should be tried on this input too.

### Gaps, for the owner to decide
I saw each of these. README.md or NOTES.md gives at least part of each of the first six.
- **Taking a failed sensor out of the file can hold up its producer's events.** README.md advises that, to stop its readings. But `READING 1 rain 1 0` then gets `ERR sensor`, and the `PUMP 2` behind it gets `ERR expected 1`, at every retry. Renumbering is explained only for `ERR full`.
- **A reused number can lose an event.** A reading was delayed on an old connection, and its copy on a new one got `ERR full`. After a confirmation the first copy was accepted. An event sent under that number got `ERR expected 3`, which looks saved, and was never delivered.
- **One reading with a reset clock gives a stretch across earlier ones.** Flow sent 0, 50, 0 at times 1000 to 3000, then 0 at time 0, and 0s from 4000. The batch had the 50, and then `STRETCH flow 0 0 5000 0 1 0`. Records that go by time would show a flat line, with no error, across it.
- **Small batches use up a full disk's spare megabyte far sooner.** README.md says 5 bytes an entry, and 150 batches of 1,000. I got 118 of those, but only 40,360 entries with `FETCH 10`, and 5,646 with `FETCH 1`. Once it was used up, the server stayed down for the seven minutes that I waited, even with just 3,374 entries left.
- **Producers can take every connection.** There's one for each megabyte of the memory limit, which README.md doesn't say. At 32 MB, one producer's 32 silent connections got the records system `ERR busy`. Signing in closes none of them, and they may stay for ten minutes.
- **Two records tokens share one backlog.** What one confirmed, the other never got. So a trial system with a token of its own would take the real one's events.
- **An empty data folder starts a new backlog,** as it would if its disk weren't mounted. A producer with three events saved got `OK 1`, and FETCH got `EMPTY`. Only the log warns. `DATA_THERE=1` makes the server refuse, but README.md doesn't mention it.
- **A token may be in both lists,** with no warning. It then signs in as a producer or as the records system.
