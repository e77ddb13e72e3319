# Treatment Plant Backlog Thinner
A wastewater plant's records system may be offline for days, while the plant's instruments keep reporting. This TCP server holds their sensor readings, and their pump and valve events, until the records system fetches and confirms them. The clients that send those are called *producers*, and all that's waiting is the *backlog*.

When the backlog is full, the server *thins* it. It removes readings that a straight line describes well enough, starting with the least important sensor, and each thinned stretch states its worst possible error. When no more can safely go, producers are refused. Events are never thinned.

It's proved that thinning stays within the stated errors and each sensor's allowed error, that no waiting event is dropped or reordered, and that a batch which has been handed out doesn't change. Reading and writing the lines, surviving crashes, and coping with too little memory or disk are only tested. [What's proved, and what isn't](#whats-proved-and-what-isnt) has the details.

## An example
Run these commands in bash, from the project's top folder. The first ones build the server, describe a plant whose backlog holds only six entries, and start the server in the background.

```sh
stet build
mkdir -p run
cat > run/plant.json <<'END'
{
  "capacity": 6,
  "sensors": {
    "flow": {"allowed_error": 0.5, "importance": 1},
    "level": {"allowed_error": 0.01, "importance": 2}
  }
}
END
export PRODUCER_TOKENS=plc:change-this-plc-token RECORDS_TOKENS=records:change-this-other-token
tmp/main --listen 127.0.0.1:7000 --data run/data --plant run/plant.json &
sleep 2
```

It logs that it has no data or backup yet, and prints this once it's ready:

```
listening on 127.0.0.1:7000
```

The function `send` opens a connection, sends its input, and prints as many lines of reply as you ask for. With it, a producer signs in and sends seven numbered messages, which is one more than fits.

```sh
send() { (exec 3<>/dev/tcp/127.0.0.1/7000; cat >&3; head -n "$1" <&3); }
send 8 <<'END'
PRODUCER change-this-plc-token
READING 1 flow 0 10
READING 2 flow 1000 11
READING 3 flow 2000 12.25
READING 4 flow 3000 13
READING 5 flow 4000 20
READING 6 level 4000 1.5
PUMP 7 p1 4500 on
END
```

The first reply says which number to start from, and the others say that each message is on disk.

```
OK 1
OK 1
OK 2
OK 3
OK 4
OK 5
OK 6
OK 7
```

Later, the records system signs in and fetches a batch.

```sh
send 7 <<'END'
RECORDS change-this-other-token
FETCH 100
END
```

The `STRETCH` line says that two of flow's readings have gone, and that neither was more than 0.25 from the straight line between 10 at time 0 and 13 at time 3000.

```
OK
BATCH 1 5
READING flow 0 10
STRETCH flow 0 10 3000 13 2 0.25
READING flow 4000 20
READING level 4000 1.5
PUMP p1 4500 on
```

Once the records system has stored the batch, it confirms it, which leaves nothing waiting. The last command stops the server.

```sh
send 3 <<'END'
RECORDS change-this-other-token
CONFIRM 1
FETCH 100
END
kill $!
```

```
OK
OK
EMPTY
```

To run the example again, remove the folder `run` first.

## Setting it up
**The plant's file** is read at startup. `capacity` is how many readings and events may wait at once. `allowed_error` is in the sensor's own unit, and sensors of the lowest `importance` are thinned first. The file can also set [reserves](#reserves), so that one broken instrument can't shut out the rest.

**Tokens** are listed in `PRODUCER_TOKENS` and `RECORDS_TOKENS`, as `name:token` pairs with commas between them. Use random tokens, and a trusted network or a tunnel, since connections aren't encrypted.
- Each producer token needs a name of its own. If two have the same, the server gives that name and exits with 2, before it opens the data. Names that differ only in case aren't the same, and records tokens may share one.
- Message numbers belong to the name. So a producer whose token is replaced carries on from its next number, and one that's renamed starts at 1. Rename one only when all that it sent has been answered, and don't give its old name to another.
- All records tokens share one backlog, so what one confirms, another never gets.
- A token may be in both lists, and can then sign in as either.

**The data folder** holds the backlog, as a log of changes.
- An empty folder starts a new backlog, as it would if its disk weren't mounted. With `DATA_THERE=1` in its environment, the server refuses to start instead, so set that after the first start.
- A log whose end has been cut off opens without those entries, and only the server's own log, on standard error, says so.
- Data from earlier versions opens as it is. They may refuse it afterward, so keep a copy if you might go back.

**Memory and disk** have to hold the whole capacity, or the server meets [short memory](#short-memory) or [a full disk](#a-full-disk) first, and can't honor its reserves. A million entries with the longest names took 220 MB of memory, up to 640 MB of disk, and 4 seconds to start. Allow twice that memory and disk. The memory limit is the machine's, or `STET_MEMORY`. Give it 32 MB at least, and don't lower it below what the waiting entries need.

## The protocol
A request is a line of words, of at most 512 bytes before its line feed. Replies come in order, so a client may send 500 lines without waiting, or any number if it reads the replies as they come. One that leaves too many unread for a minute is disconnected. A time is in milliseconds since 1970. A value is a decimal from -1000000000 to 1000000000, with at most six places. A name or a state is 1 to 64 letters, digits, `-`, `_` or `.`.

| A producer sends | And gets |
|-|-|
| `PRODUCER token`, first | `OK n`, where n is the number that its next message must have |
| `READING n sensor time value`, `PUMP n name time state` or `VALVE n name time state` | `OK n`, once the message is on disk |
| | `ERR full`: there's no room for it, so keep it and send it again later, or set it aside (below) |
| | `ERR expected m`: it's out of turn, and m is next |
| | `ERR sensor`: that sensor isn't in the plant's file. Retrying won't help, so drop it or set it aside |

A refused message doesn't use up its number, so the lines behind it get `ERR expected`, and can't overtake it.

After a lost connection, sign in again. Each number below the one in the reply is saved, with the message that you last sent under it. Send the other unanswered lines again, unchanged and under the same numbers. Some may still have been on their way to the disk, so `ERR expected m` can follow, and means that all before m are saved.

| The records system sends | And gets |
|-|-|
| `RECORDS token`, first | `OK` |
| `FETCH max`, from 1 to 1000 | `EMPTY`, or `BATCH b count` and that many lines, oldest first. This is now the *open batch*. Until it's confirmed, however long that takes, its entries count as waiting, and every FETCH gets it again |
| `CONFIRM b` | `OK`, and the batch is removed. It's safe to repeat. `ERR batch` if b wasn't handed out |
| `DISCARD sensor` | `OK count`, once that many entries have gone and that's on disk. A stretch counts as one. `ERR sensor` if the name isn't in the plant's file and has no readings waiting |
| `STATUS` | `OK waiting capacity` |
| `ROOM` | `ROOM count` and that many lines, all true of one moment. It changes nothing |

| A line after `ROOM` | Means |
|-|-|
| `SHARED used size` | The shared room, which is what the [reserves](#reserves) leave. It's overdrawn if more is used than its size |
| `EVENTS held reserve` | All of the waiting events, and their reserve |
| `SENSOR name held reserve` | The same for each sensor that's in the file or has readings waiting, in byte order of name |

| A line in a batch | Means |
|-|-|
| `PUMP name time state`, `VALVE name time state` | An event, as it was sent |
| `READING sensor time value` | A reading, with none thinned away since the sensor's last |
| `STRETCH sensor time0 value0 time1 value1 removed error` | A new reading at time1. Since the last, at time0, `removed` readings have gone, and none was more than `error` above or below the straight line between the two |

A `READING` whose time isn't after its sensor's last starts a new curve, and so does the first that's accepted after a discard has removed any. The errors are true of each curve by itself, so draw the lines in the order of delivery, and don't sort a late reading into an earlier stretch.

Four replies close the connection: `ERR bad` for a malformed line, `ERR denied` for a wrong token, `ERR busy` for too many connections, and `ERR down` if a change couldn't be saved, or the disk is too short for a producer's. After `ERR down`, the change may or may not have happened.

## Setting a refused message aside
After `ERR full` or `ERR sensor`, a producer may send another message under the same number, so that an event needn't wait behind a refused reading. The server knows a message only by its number. So **reuse a number only when every line that you've sent has had its reply.**

With lines in flight, stop sending and read the rest of the replies. Those behind the refused one weren't saved, so number what's left afresh, from the refused number. Here the producer's lines are marked with `>`:

    > READING 4 rain 4000 9
    > READING 5 rain 5000 0
    > PUMP 6 p1 5500 on
    ERR full
    ERR expected 4
    ERR expected 4
    > PUMP 4 p1 5500 on
    OK 4

- Note each message's new number before you send it, where that will survive a crash. It's how you'll tell which message was saved if the reply is lost.
- Set the same sensor's later readings aside too, or after an event the later events, and send them in their order. Events are delivered in the order in which they're accepted, and a reading that comes after a newer one starts a new curve.

A line that a lost connection left unanswered may still be accepted, even after its second copy gets `ERR full`. So if you gave one's number to an event, `ERR expected` could make a lost event look saved, and an event that you renumbered could be saved twice.

Keep such lines as they are until each gets `OK`, or `ERR expected` with a higher number. Or reset the old connection and wait a quarter of an hour, by when the server has closed it. If one is still refused after that, you may set it aside.

The simplest way to avoid all this is to give the events a producer token of their own, under another name. Each name has its own numbers, so no event is ever behind a reading.

## Reserves
The plant's file may give `event_reserve`, and a `reserve` for any sensor. Each is a whole number of places, and 0 if it's left out. The rest of the capacity is the shared room, which is 7,500 here:

    {
      "capacity": 10000,
      "event_reserve": 500,
      "sensors": {
        "rain": {"allowed_error": 0.5, "importance": 1},
        "flow": {"allowed_error": 0.5, "importance": 2, "reserve": 2000}
      }
    }

Each sensor is a *holder*, and all pump and valve events together are one. A holder's waiting entries, including those in an open batch, fill its reserve first, and then use the shared room. A message has room if the backlog is below its capacity, and either its holder is under its reserve or the shared room has a free place.

If it has none, its own sensor may be thinned, and any other down to its reserve, least important first. That goes on until its holder has room for a tenth of its reserve and the shared room together, rounded up, or nothing more can go.

The server exits with 2, and says why, if the reserves add up to more than the capacity, or if there's no shared room and the events or a sensor have no reserve.

**To choose reserves,** plan for the longest outage:
- Reserve a place for each event that it would bring, and more for a pump that cycles too often.
- Give each sensor that you can't do without what its thinned readings would take. `ROOM` shows that during an outage, or in a trial with recorded readings. A sensor with no reserve can be shut out by any other.
- Don't make a sensor's reserve tiny. Its first and newest readings can't be thinned, nor can those in an open batch. And once the shared room is full, it's thinned each time that it fills its reserve, which takes a save and adds to its stated errors. A hundred places or more keeps that rare.
- Leave some shared room for surprises, since nobody else can use a reserve, even while it's empty.
- Set them while little is waiting. An edit may leave the shared room overdrawn, as may taking a sensor out, since its reserve is then 0. Nothing is dropped for that, but the backlog may reach its capacity before a holder has filled its reserve.

## Discarding a failed instrument's readings
`DISCARD rain` throws away rain's waiting readings, and frees their places, even if the backlog is full or memory is short. Discarding 800,000 readings took 2 seconds.

**Good readings from before the failure go too, and can't be brought back.** To keep them, first fetch and confirm as far as the failure.

- Readings in the open batch stay, and aren't counted.
- No line in a batch marks the gap before the sensor's new curve, so note it yourself, and don't draw across it. The limits on error say nothing of discarded readings.
- If no `OK` comes, some of the oldest may be left, and can still be delivered. Send it again to finish the job. That also takes any that have come since.
- The sensor keeps its reserve, and its new readings are still accepted. To stop those, take it out of the plant's file. You can still discard what it left.

**Taking a sensor out of the file can hold up its producer's events.** Its next reading gets `ERR sensor` however often it's retried, and nothing behind it is accepted. So first stop the producer sending that sensor's readings, including any that it has kept. Or have it drop them, or keep them until the sensor is put back, and renumber the rest as [Setting a refused message aside](#setting-a-refused-message-aside) says.

## Short memory
While memory is short, the backlog counts as full for everyone, and any sensor may be thinned, whatever its reserve.

Confirming frees memory at once. Thinning and DISCARD free little by themselves, since the entries that they remove lie among the others. So the server *reloads* the backlog: it rewrites its log, drops the backlog from memory, and reads it back tightly packed. It stays within its memory limit, no connection is closed, and nothing that's waiting changes.

- About all of the memory comes back. In 64 MB, each discard of 38,000 readings let in 43,000 events or more. After thinning had left 480,000 entries, 750,000 fitted, where 765,000 do in a fresh backlog.
- A reload begins when a DISCARD ends with memory short, or a message gets `ERR full` while it's short. So a producer may be refused once, and should retry. It takes a few seconds for each million entries. The client that set it off waits for the rewrite, and then all clients wait while the backlog is read back.
- It isn't done until at least 1,000 entries have been thinned or discarded since the last, nor until the server has run for four times as long as it last took to read the backlog. That rest was 2 seconds in 64 MB, and would be 40 in 1 GB.
- It needs disk space for a copy of the log, which producers leave free. If the log can't be rewritten, there's no reload for a minute. If it can't be read back, the server exits, as it would at startup.

## A full disk
Delivery needs disk space too, since each fetch and confirmation is added to the store's log. So producers get `ERR down` while there's less free than **the size of the log, plus 16 bytes for each waiting entry, plus a megabyte.** That's enough to deliver all that's waiting in batches of 100 or more, or to discard it, even after a power failure. The backlog can therefore use a little under half of the disk: 30 MB took 260,000 readings with short names.

As the backlog is delivered, a producer's retry has the log rewritten, and producers are accepted again with no help from you. A disk that's short starts no thinning, so the capacity has to fit in that half.

The records system can still get `ERR down` if:
- **Its batches are smaller.** Each takes over 100 bytes, whatever its size. On that disk, batches of 10 delivered everything, but batches of 1 stopped after 150,000.
- **Other files fill the disk,** or an earlier version did. Delivery then goes on for a while, in about a megabyte that the store sets aside if it has had 21 MB free. That's 118 to 150 batches of 1,000, but may be none after a restart, and is none after a power failure.
- **The free space that the disk reports isn't all there,** as with some quotas, a limit on file size, or a disk that reports none.

**To get delivery going again,** free about as much space as the data folder takes, by removing other files or enlarging the disk. Remove nothing from that folder. Then wait a minute, and sign in again. There's no need to restart or to stop the producers, and nothing that was acknowledged is lost.

## Connections
The server has one connection for each megabyte of its memory limit, or three quarters of its limit on open files if that's fewer.

- Producers may hold three quarters of them, rounded down. The rest are for the records system, and for clients that haven't signed in yet, which are closed to make room if need be.
- A producer gets another only while it holds fewer than are still free for producers. So it can take half of what the others leave, and the last goes only to one that has none. In 32 MB, producers may hold 24 of the 32: the first up to 12, and a second then up to 6.
- An extra connection gets `ERR busy` as it signs in. No earlier one is closed for it, so close those that you've finished with. A connection that's silent for ten minutes is closed, and one that was lost counts until then.

Allow for more producers than you have, since enough of them together can still shut out another. The records system has no limit of its own. Don't put it behind the same public address as the producers, since one such address may hold only half of a busy server's connections.

## What's proved, and what isn't
The proofs are about the saved backlog, from a message that has been read off the connection to the entries of a batch. Thinning and DISCARD work in rounds, with a save after each, and the proofs are about one round at a time.

**These are proved of every change that the server makes,** so that code which is added later has to prove them too:
- However often it's thinned, no accepted reading is lost until its batch is confirmed or it's discarded. Either it's still there, or its sensor's next entry is a stretch whose line passes within the stated error of it.
- That stated error is within the sensor's allowed error. If that was edited while the reading waited, it's within the largest that it has been.
- Each of a sensor's waiting entries carries on from the one before, unless its clock stood still or went back, or a discard has ended that curve.
- Once a DISCARD has removed anything, that sensor's next reading starts a new curve, even if the plant's file is edited first. So it's never a stretch from a discarded reading.
- No waiting event is altered or removed, except by confirming its batch. A new entry always goes behind all the others.
- A batch that has been handed out isn't altered until it's confirmed, and then all of it goes.
- The server's counts of the empty places in the reserves are right.
- A producer's next number never goes back, and never moves on by more than the entries that were added.

**These are proved of the code that handles each request today:**
- *Sending.* A message is accepted just when it has the next number, any sensor that it names is in the plant's file, and it has room. It may have to wait for thinning first. While memory is short, the backlog counts as full.
- Messages that are sent together each get their own answer. The accepted ones are saved unaltered and in order, and each uses up its number. A refused one changes nothing, though it may have set off thinning.
- When a producer's turn comes, at least one of its messages is answered, unless thinning isn't finished. So if thinning ends in its turn, it's answered before another producer can take the room.
- `ERR full` comes only when the message has no room, and no sensor that may be thinned for it has a reading to spare (see below).
- A sensor that's under its reserve doesn't get `ERR full`, and nor do the events while they're under theirs, unless memory is short or the shared room is overdrawn. Only an edit of the plant's file can overdraw it.
- *Thinning.* A sensor is thinned only when the less important ones that may be thinned have no reading to spare.
- Unless memory is short, no sensor is thinned below its reserve, except the one whose message set the thinning off.
- Each stretch counts exactly the readings that it replaces.
- *Fetching and confirming.* A new batch is the oldest entries, in order, as many as were asked for or are waiting. Confirming it removes just those entries. Any other confirmation changes nothing.
- *Discarding.* Nothing but a DISCARD discards a reading. Each round removes only that sensor's readings, none of them in the open batch, and counts them exactly. No stretch that's left starts at one of them.
- `OK 0` means that the sensor had nothing waiting outside the open batch, and nothing changed. `ERR sensor` comes just when the name isn't in the plant's file and has no readings waiting.
- *Connections.* Signed-in producers are never given all of them. A producer that has none gets any that's free for producers, and one that has some never gets the last. The sizes of the shares, and that each connection is counted from its sign-in to its end, are only tested.

**A reading to spare** is one that can go by itself: the line between its two neighbors would stay within the allowed error, even if each reading that has already gone were as far off as its stretch permits. So a message may be refused while the true curve has slack. The first and last readings of a curve are never spare, nor are those in the open batch, or those of a sensor that has left the plant's file.

**Where the proofs stop:**
- They don't say that thinning or a DISCARD ever finishes.
- They count places, and not memory. So they don't say that a freed place can be used while memory is short.
- A producer is its name, and not its token. That no two tokens have the same name is checked at startup, and that's only tested.
- They trust the store library, and they assume data that this version wrote, starting from empty. Nothing checks the entries that are already on disk at startup.

**One rule is checked on every change,** which isn't saved if it fails. A new stretch has to start where the first of the entries that it replaces did. The rules above about errors, counts of removed readings, events, batches and numbers going back are checked then too.

**These are only tested:**
- that thinning starts only when a message has no room, and goes on until its holder has room for a tenth or nothing more can go
- telling when memory is short, how much a reload gets back, and that a reload changes nothing that's waiting, even in a crash
- that producers get their turns in order, so that a busy one delays another by only a few saves
- that DISCARD goes on to its last round and adds up the counts, how fast it is, and that it removes its readings while memory is short
- that what's acknowledged, including a discard, survives crashes and disk faults
- that producers leave the disk space that delivery needs, that they're accepted again afterward, and how much can be done on a full disk
- sign-in, which decides whose numbers a connection uses, the reading and writing of lines, and that each answer is sent to its client in order
- reading the plant's file, refusing reserves that don't fit, and forgetting a sensor that has left it
- what `ROOM` shows, and that data from earlier versions is counted rightly

## The tests
`stet prove --thorough` checks the proofs, and `stet test --thorough --scripts` runs all of these but the last.

- The .tests file beside a module tests that module.
- src/scenes/ runs the whole server on a simulated network, disk and clock, with a file for each subject. Those include clients that act at once, crashes, power losses and disk faults.
- src/traffic.tests draws traffic, and sets all that's delivered beside all that was sent. It has two producers, groups of messages, fractions, reserves and edits of the plant's file. src/delivery.tests runs it on the state, with fetches, confirmations and restarts between rounds of thinning or discarding. src/scenes/drawn_traffic.tests runs it on the whole server.
- The scripts in test/ run the built server over real connections. harness.py starts it and plays its clients for them, and judging.py checks a delivery against what was sent.
  - readme.py runs the example above, and compares what it prints.
  - outage.py takes it through a long outage.
  - reserves.py gives it older data, a noisy sensor, and a million entries for 5,000 sensors.
  - discard.py has it discard on older data, at full size, through a kill, and short of memory.
  - memory.py fills its memory, and reuse.py refills what thinning and DISCARD free.
  - disk.py fills a small disk. That disk is pretended, by small_disk.py, and no test has filled a real one.
  - connections.py has producers try to take every connection.
- The scripts in slow/ run disk.py and reuse.py at full size, and are run by hand.
