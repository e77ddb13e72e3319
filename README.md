# Treatment Plant Backlog Thinner
A TCP server that keeps a plant's sensor readings and its pump and valve events until the records system fetches and confirms them. When the backlog is full, it removes readings that a straight line describes well enough, least important sensor first, and each thinned stretch states its worst possible error. When no more can safely go, producers are refused. Events are never thinned. Room can be reserved for the events and for each sensor, so that one broken instrument can't shut out the rest, and its readings can be discarded.

## Running it
Describe the plant in plant.json. `capacity` is how many readings and events may wait at once. `allowed_error` is in the sensor's own unit, and sensors of the lowest `importance` are thinned first. The file is read at startup.

    {
      "capacity": 6,
      "sensors": {
        "flow": {"allowed_error": 0.5, "importance": 1},
        "level": {"allowed_error": 0.01, "importance": 2}
      }
    }

Give each client a `name:token` pair, with commas between pairs. Use random tokens, and a trusted network or a tunnel, since connections aren't encrypted.

    stet build
    export PRODUCER_TOKENS=plc:change-this-plc-token RECORDS_TOKENS=records:change-this-other-token
    tmp/main --listen 127.0.0.1:7000 --data data --plant plant.json

Each producer token needs a name of its own. If two have the same, the server gives that name and exits with 2, before it opens the data. Names that differ only in case aren't the same, and records tokens may share one. **Message numbers belong to the name.** So a producer whose token is replaced carries on from its next number, and one that's renamed starts at 1. Rename one only when all that it sent has been answered, and don't give its old name to another.

A capacity of 6 is for the example below. A million entries with the longest names took 220 MB of memory, up to 640 MB of disk, and 4 seconds to start. Allow twice that memory and disk. If memory runs short first, the backlog counts as full, and is thinned (see Short memory). If the disk does, producers get `ERR down` (see A full disk). The memory limit is the machine's, or `STET_MEMORY`. Give it 32 MB at least, and don't lower it below what the waiting entries need.

Data from earlier versions opens as it is. They may refuse it afterward, so keep a copy if you might go back.

## Reserves
The file may give `event_reserve`, and a `reserve` for any sensor. Each is a whole number of places, and 0 if it's left out. The rest of the capacity is the shared room, which is 7,500 here:

    {
      "capacity": 10000,
      "event_reserve": 500,
      "sensors": {
        "rain": {"allowed_error": 0.5, "importance": 1},
        "flow": {"allowed_error": 0.5, "importance": 2, "reserve": 2000}
      }
    }

Each sensor is a holder, and all pump and valve events together are one. A holder's waiting entries, including those in an open batch, fill its reserve first, and then use the shared room. A message has room if the backlog is below its capacity, and either its holder is under its reserve or the shared room has a free place.

If it has none, its own sensor may be thinned, and any other down to its reserve, least important first. That goes on until its holder has room for a tenth of its reserve and the shared room together, rounded up, or nothing more can go. Short memory counts as full for everyone, and then any sensor may be thinned, whatever its reserve.

The server exits with 2, and says why, if the reserves add up to more than the capacity, or if there's no shared room and the events or a sensor have no reserve.

**To choose reserves,** plan for the longest outage:
- Events are never thinned, so reserve as many as that outage would bring, and more for a pump that cycles too often.
- Give each sensor that you can't do without what its thinned readings would take. `ROOM` shows that during an outage, or in a trial with recorded readings. A sensor with no reserve can be shut out by any other.
- Don't make a sensor's reserve tiny. Its first and newest readings can't be thinned, nor can those in an open batch. And once the shared room is full, it's thinned each time that it fills its reserve, which takes a save and adds to its stated errors. A hundred places or more keeps that rare.
- Leave some shared room for surprises, since nobody else can use a reserve, even while it's empty.
- Make sure that the whole capacity fits in memory and on the disk, or the reserves can't be honored.
- Set them while little is waiting. An edit may leave the shared room overdrawn, as may taking a sensor out, since its reserve is then 0. Nothing is dropped for that, but the backlog may reach its capacity before a holder has filled its reserve.

## Discarding a failed instrument's readings
`DISCARD rain` throws away rain's waiting readings, and frees their places, even if the backlog is full or memory is short (see Short memory).

**Good readings from before the failure go too, and can't be brought back.** To keep them, first fetch and confirm as far as the failure.

- Readings in the open batch stay, and aren't counted, since a batch never changes until it's confirmed.
- Once any have gone, the sensor's next reading starts a new curve. No line in a batch marks the gap, so note it yourself, and don't draw across it. The limits on error say nothing of discarded readings.
- If no `OK` comes, some of the oldest may be left, and can still be delivered. Send it again to finish the job. That also takes any that have come since.
- The sensor keeps its reserve, and its new readings are still accepted. To stop those, take it out of the plant's file. You can still discard what it left.

**Taking a sensor out of the file can hold up its producer's events.** Its next reading gets `ERR sensor`, which doesn't use up the number. So all that's behind it gets `ERR expected`, however often it's retried. Stop the producer sending that sensor's readings first, including any that it has kept, or have it get past `ERR sensor` like this:
1. Stop sending, and read the reply to every line that has been sent. Those behind the refused reading weren't saved.
2. Drop that sensor's readings, or set them aside until it's put back.
3. Number what's left afresh from the refused number, note the new numbers, and send it in its order.

So if `READING 1 rain 1 0` and `PUMP 2 p1 2 on` get `ERR sensor` and `ERR expected 1`, send `PUMP 1 p1 2 on`. If a lost connection left any lines unanswered, first do as "Setting a refused message aside" says, or an event could be lost or saved twice.

Discarding 800,000 readings took 2 seconds.

## Short memory
Confirming frees memory at once. Thinning and DISCARD free little by themselves, since the entries that they remove lie among the others. So the server *reloads* the backlog: it rewrites its log, drops the backlog from memory, and reads it back tightly packed. It stays within its memory limit, no connection is closed, and nothing that's waiting changes.

- **How much comes back:** about all of it. In 64 MB, each discard of 38,000 readings let in 43,000 events or more. After thinning had left 480,000 entries, 750,000 fitted, where 765,000 do in a fresh backlog.
- **How soon:** a reload begins when a DISCARD ends with memory short, or a message gets `ERR full` while it's short. So a producer may be refused once, and should retry. It takes a few seconds for each million entries. The client that set it off waits for the rewrite, and then all clients wait for the reading.
- It isn't done until at least 1,000 entries have been thinned or discarded since the last, nor until the server has run for four times as long as the last reading took. That rest was 2 seconds in 64 MB, and would be 40 in 1 GB.
- It needs disk space for a copy of the log, which producers leave free. If the log can't be rewritten, there's no reload for a minute. If it can't be read back, the server exits, as it would at startup.

## A full disk
Delivery needs disk space too, since each fetch and confirmation is added to the store's log. So producers get `ERR down` while there's less free than **the size of the log, plus 16 bytes for each waiting entry, plus a megabyte.** That's enough to deliver all that's waiting in batches of 100 or more, or to discard it, even after a power failure. The backlog can therefore use a little under half of the disk: 30 MB took 260,000 readings with short names.

As the backlog is delivered, a producer's retry has the log rewritten, and producers are accepted again with no help from you. A disk that's short starts no thinning, so the capacity has to fit in that half.

The records system can still get `ERR down` if:
- **Its batches are smaller.** Each takes over 100 bytes, whatever its size. On that disk, batches of 10 delivered everything, but batches of 1 stopped after 150,000.
- **Other files fill the disk,** or an earlier version did. Delivery then goes on for a while, in about a megabyte that the store sets aside if it has had 21 MB free. That's 118 to 150 batches of 1,000, but may be none after a restart, and is none after a power failure.
- **The free space that the disk reports isn't all there,** as with some quotas, a limit on file size, or a disk that reports none.

**To get delivery going again,** free about as much space as the data folder takes, by removing other files or enlarging the disk. Remove nothing from that folder. Then wait a minute, and sign in again. There's no need to restart or to stop the producers, and nothing that was acknowledged is lost.

## Connections
The server has one connection for each megabyte of its memory limit, or three quarters of its limit on open files if that's fewer.

- Producers may hold three quarters of them, rounded down. The rest are for the records system, and for clients that haven't signed in yet, which are closed to make room if need be.
- A producer gets another only while it holds fewer than are still free for producers. So it can take half of what the others leave, and the last goes only to one that has none. In 32 MB, producers may hold 24 of the 32: the first up to 12, and a second then up to 6.
- An extra connection gets `ERR busy` as it signs in. No earlier one is closed for it, so close those that you've finished with. A connection that's silent for ten minutes is closed, and one that was lost counts until then.

Allow for more producers than you have, since enough of them together can still shut out another. The records system has no limit of its own. Don't put it behind the same public address as the producers, since one such address may hold only half of a busy server's connections.

## An example
A producer sends seven messages, one more than fits:

    > PRODUCER change-this-plc-token
    OK 1
    > READING 1 flow 0 10
    OK 1
    > READING 2 flow 1000 11
    OK 2
    > READING 3 flow 2000 12.25
    OK 3
    > READING 4 flow 3000 13
    OK 4
    > READING 5 flow 4000 20
    OK 5
    > READING 6 level 4000 1.5
    OK 6
    > PUMP 7 p1 4500 on
    OK 7

Later, the records system calls. Two readings have gone, and neither was more than 0.25 from the line:

    > RECORDS change-this-other-token
    OK
    > FETCH 100
    BATCH 1 5
    READING flow 0 10
    STRETCH flow 0 10 3000 13 2 0.25
    READING flow 4000 20
    READING level 4000 1.5
    PUMP p1 4500 on
    > CONFIRM 1
    OK

## The protocol
A request is a line of words, of at most 512 bytes. Replies come in order, so a client may send 500 lines without waiting, or any number if it reads the replies as they come. One that leaves too many unread for a minute is disconnected. A time is in milliseconds since 1970. A value is a decimal from -1000000000 to 1000000000, with at most six places. A name or a state is 1 to 64 letters, digits, `-`, `_` or `.`.

| A producer sends | And gets |
|-|-|
| `PRODUCER token`, first | `OK n`, where n is the number that its next message must have |
| `READING n sensor time value`, `PUMP n name time state` or `VALVE n name time state` | `OK n`, once the message is on disk |
| | `ERR full`: there's no room for it, so keep it and send it again later, or set it aside (below) |
| | `ERR expected m`: it's out of turn, and m is next |
| | `ERR sensor`: that sensor isn't in the plant's file. Retrying won't help, so drop it or set it aside |

A refused message doesn't use up its number, so the lines behind it can't overtake it. After a lost connection, sign in again and go on from the number in the reply, with each message under the number that it had. Some may still have been on their way to the disk, so `ERR expected m` can follow, and means that all before m are saved.

| The records system sends | And gets |
|-|-|
| `RECORDS token`, first | `OK` |
| `FETCH max`, from 1 to 1000 | `EMPTY`, or `BATCH b count` and that many lines, oldest first. Until it's confirmed, its entries count as waiting, and every FETCH gets this same batch, whichever token asks and however much later |
| `CONFIRM b` | `OK`, and the batch is removed. It's safe to repeat. `ERR batch` if b wasn't handed out |
| `DISCARD sensor` | `OK count`, once that many entries have gone and that's on disk. A stretch counts as one. `ERR sensor` if the name isn't in the plant's file and has no readings waiting |
| `STATUS` | `OK waiting capacity` |
| `ROOM` | `ROOM count` and that many lines, all true of one moment. It changes nothing |

| A line after `ROOM` | Means |
|-|-|
| `SHARED used size` | The shared room. It's overdrawn if more is used than its size |
| `EVENTS held reserve` | All of the waiting events, and their reserve |
| `SENSOR name held reserve` | The same for each sensor that's in the file or has readings waiting, in byte order of name |

| A line in a batch | Means |
|-|-|
| `PUMP name time state`, `VALVE name time state` | An event, as it was sent |
| `READING sensor time value` | A reading, with none thinned away since the sensor's last |
| `STRETCH sensor time0 value0 time1 value1 removed error` | A new reading at time1. Since the last, at time0, `removed` readings have gone, and none was more than `error` above or below the straight line between the two |

A `READING` whose time isn't after its sensor's last starts a new curve, and so does the first that's accepted after a discard. The errors are true of each curve by itself, so draw the lines in the order of delivery, and don't sort a late reading into an earlier stretch.

Four replies close the connection: `ERR bad` for a malformed line, `ERR denied` for a wrong token, `ERR busy` for too many connections, and `ERR down` if a change couldn't be saved, or the disk is too short for a producer's. After `ERR down`, the change may or may not have happened.

## Setting a refused message aside
After `ERR full` or `ERR sensor`, a producer may send another message under the same number, so that an event needn't wait behind a refused reading. The server knows a message only by its number. So **reuse a number only when every line that you've sent has had its reply.**

With lines in flight, stop sending and read the rest of the replies. Those behind the refused one get `ERR expected`, and weren't saved. Then number what's left afresh:

    > READING 4 rain 4000 9
    > READING 5 rain 5000 0
    > PUMP 6 p1 5500 on
    ERR full
    ERR expected 4
    ERR expected 4
    > PUMP 4 p1 5500 on
    OK 4

- Note each message's new number before you send it, where that will survive a crash. It's how you'll tell which message was saved if the reply is lost.
- Set a holder's later messages aside too, and send them in their order. Events are delivered in the order in which they're accepted, and a reading that comes after a newer one starts a new curve.

After a lost connection, sign in again. Each number below the one in the reply is saved, with the message that you last sent under it. Send the other unanswered lines again, unchanged and under the same numbers. Their first copies may still be accepted, even after the second gets `ERR full`. So if you gave one's number to an event, `ERR expected` could make a lost event look saved, and an event that you renumbered could be saved twice.

Keep such lines as they are until each gets `OK`, or `ERR expected` with a higher number. Or reset the old connection and wait a quarter of an hour, by when the server has closed it. If one is still refused after that, you may set it aside.

The simplest way is to give the events a producer token of their own, under another name. Each name has its own numbers, so no event is ever behind a reading.

## What's proved, and what isn't
The proofs are about the saved backlog, from a message that has been read off the connection to the entries of a batch. Thinning and DISCARD work in rounds, with a save after each, and the proofs are about one round at a time.

**Proved of every change that the server makes,** so that code which is added later has to prove them too:
- However often it's thinned, no accepted reading is lost until its batch is confirmed or it's discarded. Either it's still there, or its sensor's next entry is a stretch whose line passes within the stated error of it.
- That stated error is within the sensor's allowed error. If that was edited while the reading waited, it's within the largest that it has been.
- Each of a sensor's waiting entries carries on from the one before, unless its clock stood still or went back, or a discard has ended that curve.
- Once a DISCARD has removed anything, that sensor's next reading starts a new curve, even if the plant's file is edited first. So it's never a stretch from a discarded reading.
- No waiting event is altered or removed, except by confirming its batch. A new entry always goes behind all the others.
- A batch that has been handed out isn't altered until it's confirmed, and then all of it goes.
- The server's counts of the empty places in the reserves are right.
- A producer's next number never goes back, and never moves on by more than the entries that were added.

**Proved of the code that handles each request today:**
- *Sending.* A message is accepted just when it has the next number, any sensor that it names is in the plant's file, and it has room. It may have to wait for thinning first. While memory is short, the backlog counts as full.
- Messages that are sent together each get their own answer. The accepted ones are saved unaltered and in order, and each uses up its number. A refused one changes nothing, though it may have set off thinning.
- When a producer's turn comes, at least one of its messages is answered, unless thinning isn't finished. So if thinning ends in its turn, it's answered before another producer can take the room.
- `ERR full` comes only when the message has no room, and no sensor that may be thinned for it has a reading to spare (see below).
- A sensor that's under its reserve doesn't get `ERR full`, and nor do the events while they're under theirs, unless memory is short or the shared room is overdrawn. Only an edit of the plant's file can overdraw it.
- *Thinning.* A sensor is thinned only when the less important ones that may be thinned have no reading to spare.
- Unless memory is short, no sensor is thinned below its reserve, except the one whose message set the thinning off.
- Each stretch counts exactly the readings that it replaces.
- *Fetching and confirming.* A new batch is the oldest entries, in order, as many as were asked for or are waiting. Confirming it removes just those entries. Any other confirmation changes nothing.
- *Discarding.* Nothing but a DISCARD discards a reading. Each round removes only that sensor's readings, none of them in the open batch, and counts them exactly. No stretch that's left starts at one of them.
- `OK 0` means that the sensor had nothing waiting outside the open batch, and nothing changed. `ERR sensor` comes just when the name isn't in the plant's file and has no readings waiting.
- *Connections.* Signed-in producers are never given all of them. A producer that has none gets any that's free for producers, and one that has some never gets the last. The sizes of the shares, and that each connection is counted from its sign-in to its end, are only tested.

**A reading to spare** is one that can go by itself: the line between its two neighbors would stay within the allowed error, even if each reading that has already gone were as far off as its stretch permits. So a message may be refused while the true curve has slack. The first and last readings of a curve are never spare, nor are those in the open batch, or those of a sensor that has left the plant's file.

**Where the proofs stop:**
- They don't say that thinning or a DISCARD ever finishes.
- They count places, and not memory. So they don't say that a freed place can be used while memory is short.
- A producer is its name, and not its token. That no two tokens have the same name is checked at startup, and that's only tested.
- They trust the store library, and they assume data that this version wrote, starting from empty. Nothing checks the entries that are already on disk at startup.

**Checked on every change,** which isn't saved if it fails: that a new stretch starts where the first of the entries that it replaces did. The rules above about errors, counts of removed readings, events, batches and numbers going back are checked then too.

**Only tested:**
- that thinning starts only when a message has no room, and goes on until its holder has room for a tenth or nothing more can go
- telling when memory is short, how much a reload gets back, and that a reload changes nothing that's waiting, even in a crash
- that producers get their turns in order, so that a busy one delays another by only a few saves
- that DISCARD goes on to its last round and adds up the counts, how fast it is, and that it removes its readings while memory is short
- that what's acknowledged, including a discard, survives crashes and disk faults
- that producers leave the disk space that delivery needs, that they're accepted again afterward, and how much can be done on a full disk
- sign-in, which decides whose numbers a connection uses, the reading and writing of lines, and that each answer is sent to its client in order
- reading the plant's file, refusing reserves that don't fit, and forgetting a sensor that has left it
- what `ROOM` shows, and that data from earlier versions is counted rightly

src/traffic.tests draws traffic, and sets all that's delivered beside all that was sent. It has two producers, groups of messages, fractions, reserves and edits of the plant's file. src/delivery.tests runs it on the state, with fetches, confirmations and restarts between rounds of thinning or discarding, and src/scenes/drawn_traffic.tests runs it on the whole server, with clients at once and power losses. test/outage.py takes the built server through a long outage, test/memory.py fills its memory, and test/reserves.py gives it older data, a noisy sensor, and a million entries for 5,000 sensors. test/discard.py has it discard on older data, at full size, through a kill, and short of memory. test/connections.py has producers try to take every connection, and test/disk.py a small disk. That disk is pretended, and no test has filled a real one. test/reuse.py refills the memory that thinning and DISCARD free. The scripts in slow/ run those two at full size, and are run by hand.
