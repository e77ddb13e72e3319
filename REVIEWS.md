# Reviews

## 2027-01-07, at ea0fee2
I ran the built server over real connections, and found two bugs.

**What I tried, without finding more:**
- Odd values, times and line endings, lines at the limit or cut off, bad plant files, and 900 strangers' connections.
- About 1,700 random runs of 300 steps, which sent, fetched, confirmed, discarded, killed the server and edited the plant's file. All that was delivered was set beside all that was sent, in exact fractions.
- 16 busy producers with 5,000 sensors, and two DISCARDs at once beside a producer and a fetcher.
- 4 million entries, 100,000 sensors, a stop during a discard, and restarts with memory full.
- A second server on the same data, also through a link, and a log that was halved, zeroed, altered or removed. Each was refused at startup.

I didn't try a real full disk or a power failure. A limit on file size stood in for the first.

### Bug 1: an event is lost, but looks saved, when two tokens have the same name
**Input.** Start with `PRODUCER_TOKENS=plc:A,plc:B`, where A and B are different tokens, as an owner might to give a PLC's events a token of their own. Sign in with each, and both get `OK 1`. On A, send `READING 1 flow 1 5`, which gets `OK 1`. On B, send `PUMP 1 p1 2 on`.

**Right answer.** `OK 1`, and the event is delivered, since README.md says "Each token has its own numbers". Or else the server refuses to start with those tokens.

**What it did.** It started with no warning. The event got `ERR expected 2`, which README.md says "means that all before m are saved", so a producer would drop it. `FETCH 10` gave only `READING flow 1 5`.

Likewise, a token that had sent two events signed in with `OK 1` once its name was changed, so a producer would send them again. A new token under the old name got `OK 3`.

### Bug 2: while memory is short, the places that DISCARD frees can't be used
**Input.** Start with `STET_MEMORY=64M`, a capacity of 10,000,000, an `event_reserve` of 500, and 20 sensors, rain and s1 to s19, each with an allowed error of 0.5. Send a reading from each in rotation, with each sensor's values 0 and 9 by turns, until `ERR full`. That comes after about 765,000. `DISCARD rain` gets `OK` with a count of about 38,000. Then send `PUMP` events.

**Right answer.** `OK`, for about as many as were discarded. TICKET.md says "Their places are free at once. It has to work when the backlog is full or memory is short", and README.md says that it "frees their places, even if the backlog is full or memory is short".

**What it did.** The very next event got `ERR full`. Over the next three minutes, each retry got about 200 in, much as retries did before the discard. The store wasn't rewriting its log. So the readings were gone for good, and the events were still refused. Room came back after a restart.

It's the same at 32M and 128M. The more of the backlog is rain's, the more comes back: in time, about 40% of its places if it sent a tenth of the readings, and nearly all if it sent four fifths.

### Named gaps, for the owner to decide
I saw each of these. README.md or NOTES.md gives them, but they could hurt a user.
- **A full disk thins nothing,** though SPEC.md says "when storage fills". With files limited to 3 MB, steady readings got `ERR down` after 63,955, when nearly all of them could have gone. None was lost.
- **Short memory overrides the reserves.** An event got `ERR full` while ROOM showed `EVENTS 0 500`. Short memory also thins far more than a tenth: with 5,000 sensors in 32 MB, 700,000 steady readings became 27,968. With 20,000 sensors and 32 MB full, editing every sensor's settings left a server that wouldn't start ("memory is full").
- **DISCARD leaves the open batch.** With a capacity of 6 and six of rain's readings fetched, `DISCARD rain` got `OK 0`, an event still got `ERR full`, and the noise was still delivered. This is the open question in NOTES.md.
- **Nothing marks a discard's gap.** Rain's 0 at time 1 was delivered, its 50 at time 2 was discarded, and its 0 at time 3 came as a plain `READING`. The records show a flat line unless someone notes the gap by hand.
- **Messages are refused while the curves have slack.** A sensor that sends each time twice is never thinned. Nor is a steady one that has left the plant's file, whose readings then shut out an event. And with noise of 0.2 either way, 0.5 allowed and a capacity of 1,000, `ERR full` came after 412,656 readings, though one line would do for all of them.
- **Nothing checks the rows that are on disk.** With the last 300 bytes cut off its log, the server started with 16 of 20 acknowledged events, and said so only in a logged warning. When its data folder was swapped for a copy while it ran, one more event got `OK` before `ERR down`, and was missing after a restart.
