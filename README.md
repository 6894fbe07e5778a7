# batchlog

batchlog is a message log for a program that has to publish related messages to several places, without
anyone seeing half of them. An order service might tell billing about an order and tell the warehouse
to hold the stock, and need both to happen or neither, even if it crashes in between. batchlog keeps
the messages in a folder, called a *store*, which any number of processes can use at once.

A store has any number of *partitions*. Each is a named list of messages that only grows, and a
message's *offset* is its number in that list, from 0. A *producer* sends messages in a *transaction*,
or *batch*, which may cover several partitions. It then commits or aborts the whole batch, which is
*undecided* until then. Readers get only committed messages, once each and in order.

## An example

Build the command, put it on your PATH, and go to an empty folder:

    stet build -o tmp/batchlog
    export PATH="$PWD/tmp:$PATH"
    cd "$(mktemp -d)"

This makes a store named log, with two partitions and a producer named shop. The shop commits a batch
to both partitions, aborts a second, and leaves a third undecided.

```sh
batchlog init log
batchlog run log <<END
create orders
create stock
register shop
send shop/1/1 1 orders order 1 placed
send shop/1/1 2 stock hold a pen
commit shop/1/1 2
send shop/1/2 1 orders a mistake
abort shop/1/2
send shop/1/3 1 orders still undecided
END
```

Each line is a request, and gets one reply:

```text
created
created
registered epoch 1 last-committed 0
stored 0
stored 0
committed
stored 1
aborted
stored 2
```

Now read both partitions, and ask where the store stands:

```sh
batchlog read log orders
batchlog read log stock
batchlog status log
```

```text
0 order 1 placed
0 hold a pen
partition orders stable 2 end 3
  undecided shop/1/3 2-2
partition stock stable 1 end 1
producer shop epoch 1 last-committed 1
  undecided shop/1/3 messages 1
```

The reads print only the committed batch. An aborted message keeps its offset, so readers see a gap
there. They stop at the first undecided message, even if committed ones come after it. Its offset is
called the partition's *stable* offset, which is the partition's end if nothing is undecided.

## Requests

A producer starts by registering its name, which gives it a new *epoch*. A transaction's ID is
`PRODUCER/EPOCH/NUMBER`, where the producer chooses rising numbers.

| Request | Reply |
|-|-|
| `create PARTITION` | It replies `created`, even if the partition already exists. |
| `register PRODUCER` | It replies `registered epoch E last-committed NUMBER`. This shuts out the name's earlier epochs, and aborts their open transaction. |
| `send ID N PARTITION TEXT` | It replies `stored OFFSET`, or `duplicate` if message N is already there. N counts the transaction's messages from 1. |
| `commit ID COUNT` | It replies `committed`, if the transaction holds exactly COUNT messages. |
| `abort ID` | It replies `aborted`. |
| `forget PRODUCER` | It replies `forgotten`, even if there's no such producer. This aborts its open transaction, and frees its name. |

There are two more requests under [Consumers](#consumers). Any request may get `refused CODE: why` in
place of its reply, and it has then changed nothing, with the one exception that follows.

A producer has one transaction open at a time. That starts with its first accepted request, or with a
`commit` that's refused as `wrong-count`. So even if none of a batch's messages was stored, its refused
`commit` holds up the next batch, until a `commit`, `abort`, `register` or `forget` ends it.

A request that got no reply may or may not have happened. It's safe to send again, unless it's a
`forget` and the name may have been registered since. A late `forget` forgets the name's new producer,
and its `last-committed` with it, so that producer could publish its batches twice. A producer that has
lost its place registers again, and resumes after `last-committed`.

To clear up after a worker that's gone for good, forget its producer:

    echo 'forget bill' | batchlog run log

Once that replies, nothing that it left undecided holds up a reader or a consumer, and `status` no
longer lists it. All that it committed stays, and so does a consumer of the same name. Requests under
the name get `unknown-producer` until someone registers it. That makes a new producer, with
`last-committed 0`, which is listed last. So don't forget a producer that has to resume. The epochs
carry on from the forgotten one's, which stays shut out, so always use the epoch in the reply.

## Commands

A partition is kept in files called *segments*. When a transaction is decided, each partition that it
wrote to gets a *marker*, which is a record that says whether it committed. A segment that's full gets
a *seal*, which lists the spans of offsets that its markers aborted, and those that are still
undecided. The one segment that's still being added to is the *active* one.

| Command | What it does |
|-|-|
| `init STORE [--segment-bytes N]` | Makes a store in a new or empty folder. Segments are 1 MiB by default. |
| `run STORE` | Answers each line of standard input as it arrives, once its effect is on the disk. |
| `read STORE PARTITION [--from OFFSET \| --consumer NAME] [--limit N]` | Prints `OFFSET TEXT` for each committed message, up to the first undecided one. To resume, pass the last offset plus 1, or use a consumer. |
| `status STORE` | Shows the partitions, the producers, the undecided transactions and the consumers. |
| `dump STORE PARTITION` | Lists each segment's messages, markers and aborted spans. |
| `check STORE` | Reads everything, and prints `ok` if nothing is damaged and the partitions agree. |

The exit code is 1 if a request was refused or a partition is unknown, 2 for a bad command line, 3 if
a file operation failed, and 4 if a file is damaged. `read` and `dump` end with 141 if their pipe is
closed.

A store can be copied or renamed whole. If it's in use, copy it with `flock STORE cp -r STORE COPY`.

## Consumers

The store can remember how far a reader has got, as part of the batch that holds the reader's results.
Such a reader is a *consumer*. Its name is spelled like a producer's but is unrelated to it, and needs
no registering. In each partition it has a *position*, which is the offset to read from next, and is 0
at first.

| Request | Reply |
|-|-|
| `position CONSUMER PARTITION` | It replies `position OFFSET`, with the committed position. |
| `advance ID N CONSUMER PARTITION FROM TO` | It replies `advanced`, or `duplicate` as for `send`. The position becomes TO if and when the transaction commits. TO can't be below FROM. |

An `advance` is numbered and counted among its transaction's messages, but takes no offset, holds up no
reader and isn't shown by `dump`. A transaction may advance several consumers and partitions, with or
without sending anything. It *holds* those positions until it's decided, even across restarts. An
`abort`, or a `register` or `forget` of its producer, frees them unmoved.

`read --consumer` starts at the committed position, held or not, and moves nothing. `status` ends with
each position that's held or has had an advance committed, by consumer and then partition. It shows a
held one with its holder and latest TO:

    consumer billing orders position 0
      undecided bill/1/1 to 2

This worker bills each order in the example's store exactly once, however often it's killed
and started again. Save it as worker.sh, and run `sh worker.sh`. It stops when there's nothing left
to read. Several can run at once, each with its own producer's name as its argument. It copies each
order byte for byte, except that a shell's variables can't hold a NUL byte, so it drops those: the
order `a`, NUL, `b` is billed as `ab`. The store keeps them, so if your messages may have any, write
the worker in another language.

```sh
set -e
export LC_ALL=C  # An order is bytes. In other locales, bash can read two lines as one.
producer=${1:-bill}
ask() { echo "$1" | batchlog run log; }

ask "create invoices"
registered=$(ask "register $producer")  # registered epoch E last-committed NUMBER
epoch=$(echo "$registered" | cut -d ' ' -f 3)
number=${registered##* }

while :; do
  position=$(ask "position billing orders")
  from=${position#position }
  orders=$(batchlog read log orders --from "$from" --limit 100)
  [ -n "$orders" ] || break
  last=$(printf '%s\n' "$orders" | tail -n 1)
  to=$((${last%% *} + 1))

  number=$((number + 1))
  id=$producer/$epoch/$number
  printf '%s\n' "$orders" | {
    echo "advance $id 1 billing orders $from $to"
    count=1
    while IFS= read -r order; do
      count=$((count + 1))
      printf 'send %s %d invoices invoice for %s\n' "$id" "$count" "${order#* }"
    done
    echo "commit $id $count"
  } | batchlog run log || { ask "abort $id"; sleep 1; }
done
```

An `advance` first gets whatever refusal a `send` would, and then the first of these that applies:

| Refusal | Why | What to do |
|-|-|-|
| `held` | Another undecided transaction has advanced that position. | Abort, wait, and ask the position again. If it lasts, `status` names the holder. If that worker is dead, start it again, or `forget` its producer if it's gone for good. |
| `wrong-position` | FROM isn't the committed position, or this transaction's latest TO if it already holds it. Usually another worker got there first. | Abort, drop what you read, and ask the position again. |
| `past-stable` | TO is above the partition's stable offset, so it would pass an undecided message or the end. | Use the last offset that `read` printed plus 1, which is never too far. Send that with the same N, or abort. |

A refused advance isn't counted, so the sends behind it get `gap` and the commit gets `wrong-count`.
That leaves the transaction open, which is why the worker aborts it.

## How it works

The *coordinator* keeps track of the producers, the positions and the decisions, in the file
coordinator.log. Processes take *turns* under a lock on the store's folder, and each turn handles all
the requests that have arrived. It syncs the new messages, logs the decisions, the positions and each
partition's new end in one entry, appends the markers, and logs that they're delivered. Only then does
it reply. It also notes the log's length in a *receipt*, coordinator.receipt, so that a log that's later
cut or replaced is noticed. Turns go in the order that processes came, and a killed process holds
nobody up.

After a crash, bytes past a logged end don't count, and the next command delivers any markers that are
owed. A failed write or a damaged segment can keep them from being delivered. Until that's put right,
`run`, `status` and `check` fail. `read` and `dump` name the file on standard error and go on, with
those transactions undecided in all of their partitions, and only fail if they need a damaged file
themselves. `--consumer` starts where the logged decisions put it. Afterwards the next command delivers
the markers, and the decision stands.

`init` gives a store a random id. A record's checksum covers that id, its file's name and its place in
the file, and each segment begins with a label that has the id. So another store's segment is damage,
and so is a record that has been moved. Each entry of coordinator.log says where it was written, so one
that's repeated, moved or left out is damage too, except that a lost last entry is made again.

## Known limits

**In everyday use:**
- No transaction times out. An undecided one survives a restart, and holds up its partitions' readers
  and its positions until its producer decides it, is registered again or is forgotten.
- `forget` goes by the name alone, so a late one can hit the name's new producer.
- `duplicate` goes by the ID and N alone. A different text or partition under a used N gets it too, and
  so does an `advance` in place of a `send` or the other way around. The batch then commits without it.
- Nothing is ever removed. Every segment stays, and so does a small record of each forgotten name.
- A plain `cp` of a store that's being written to is often useless. At up to 100 commits a second, 31
  of 40 such copies were damaged, and none of the 40 that were made under `flock`.
- Every earlier version's store can be used, but those versions refuse one that this has written to.

**Nothing repairs a damaged store,** so keep a copy:
- If a partition's active segment is lost while a transaction is open in it, that transaction can't be
  decided, even by `forget`. It holds up the readers of its other partitions, who get no warning, until
  the segment is put back.
- If a segment that's owed a marker has even one bad byte, all writing to the store stops until a good
  copy of that segment is put back.

**Some damage isn't found,** even by `check`:
- A segment from a copy of the same store is believed, since copies share their id.
- A store from before there were ids never gets one, and no command says that it lacks one. It believes
  whole records that were moved within a segment, or came from another such store's segment of the
  same name.
- A misplaced entry is believed in a coordinator.log that an earlier version wrote. This version's
  first write replaces that log.
- If coordinator.log loses its last entries, and the receipt is lost or set back too, that's only found
  if they led to a marker. Restoring both from a backup sets the receipt back, and a power cut can too,
  since it isn't synced. An undecided message or advance, a registration, an empty transaction, a batch
  of advances alone, or a `forget` that aborted no message may then be undone.

**Time and memory** were measured on one four-core machine:
- Writing 5 million messages of 100 bytes, in transactions of 10 over 8 partitions, took 8 s, and
  reading ran at 2 million a second. A producer that waited for each commit got 1,000 transactions a
  second. Making 20,000 partitions one request at a time took 43 s.
- No command took over 10 s with a 600 MB message, 20,000 partitions, 200,000 open transactions or
  500,000 held positions.
- A command waits for about one turn of each busy producer, so it waits longer on a slow disk. A
  process that's suspended in its turn holds up the others until it's resumed or killed.
- Forgotten names cost every command time. After 300,000 of them, coordinator.log had 9.7 MB, each
  `read` took 0.1 s, and a `run` of one `position` took 0.24 s.
- A segment is read into memory whole, and can exceed its size by what one turn wrote.
- The bytes of an unfinished turn cost every command as much memory, until the next write to their
  partition. After a kill while writing 600 MB to one partition, reading one message from another took
  574 MB and 0.3 s, in place of 3 ms. With 4 GB of such bytes it took 4 GB, which could stop that read
  on a small machine.

## What's proved, and what's tested

The proofs cover reading one partition, the coordinator's state in memory, and the order of a turn's
steps. That a batch ends up in all of its partitions or in none, whatever crashes, also depends on the
files, and is only tested.

**Proved, about reading** (src/reader.stet, in the terms of src/history.stet):
- The reader delivers only committed messages, each with its own offset and text, and none that comes
  after an undecided message.
- Offsets rise, so nothing comes twice or out of order. It keeps to `--from` and `--limit`.
- It leaves out no message that it may deliver, until it reaches the limit or fails.
- Its search for the segment to start in never fails, whichever segments can't be read.

Here "committed" means that the partition has the transaction's commit marker, and the partition ends
where coordinator.log says. The first and third rules assume sound files: records don't change, none
follows its transaction's marker, and each seal is right. It's only tested that the writer leaves such
files, that reading them doesn't fail, and that the command prints just the delivered messages.

**Proved, about producers in memory** (src/producers.stet and src/coordinator.stet):
- A replaced or forgotten producer's sends, advances, commits and aborts are refused, even once its
  name is in use again.
- A transaction's messages are accepted once each and in order, and a commit only when none is
  missing. A request that keeps to the rules is accepted. This is proved of the code that checks N and
  COUNT. That the coordinator hands it the request's own N and COUNT is only tested.
- A commit that's refused as `wrong-count` leaves an undecided transaction open, and its producer can
  write no other in that epoch until it's decided.
- No request changes a decision, or uses a transaction's ID again.
- Deciding an open transaction, or replacing or forgetting its producer, queues one outcome for all of
  the partitions that it wrote to. Repeating a commit or an abort queues nothing.
- Forgetting a producer aborts its open transaction and frees the positions that it held. It changes no
  committed position, queued decision, partition end or other producer, and nothing at all if there's no
  such producer. The name's next producer has `last-committed 0`.
- Replaying the coordinator's entries, once each and in order, restores every producer, outcome,
  position, hold, partition end and queued decision. That coordinator.log gives them back that way is
  only tested.

**Proved, about positions in memory** (src/positions.stet and src/coordinator.stet):
- An advance first gets the refusal or `duplicate` that a send would. It's accepted just when it's its
  transaction's next message, nobody else holds the position, FROM is where the advances before it end,
  and TO isn't past the stable offset. Otherwise it changes nothing.
- A commit moves each position that its transaction holds to its latest TO. Nothing else moves one,
  and none ever goes back.
- A hold lasts until its transaction is decided or its producer is replaced or forgotten, and no longer.

**Proved, about a turn** (src/store.stet):
- It appends a message just when the coordinator has accepted it as new.
- It replies `stored`, `advanced`, `committed`, `aborted` or `forgotten` only if the coordinator
  accepted that very request, and `position` with the committed one.
- No accepted advance passes an undecided message or the end, and one that gets `past-stable` would
  have. This counts the turn's own messages and decisions. It goes by what the writer remembers of the
  partition, and it's only tested that the files match that.
- It saves its work in a safe order. Messages are synced before coordinator.log is written, the receipt
  and the markers come after that, and the markers are synced before the log is written again.
- New records go at their segment's previous end, and the coordinator gets the new end.
- Each marker is for a queued decision, which is only cleared once all of its partitions have theirs.
- No reply is printed until the turn has saved. That the save comes after all of the turn's requests,
  and so that what you're told is on the disk, is only tested.

It's only tested that each line is parsed rightly and gets its own reply. So is the rest of what replies
say, including the offset in `stored`, and the epoch and `last-committed` in `registered`.

**Only tested** are the files' formats, the locking and who gets the next turn, finding damage, which
segments a read needs, `status`, where `--consumer` starts, and everything about what the files hold
after a crash. That includes what readers get while markers can't be delivered, that a position and its
batch survive together, and that after `forgotten` readers go on and get the same committed messages.
The tests use a simulated kill, power cut or disk failure at each file operation and during recovery,
racing processes, a slow disk, changed, cut and swapped files, records and log entries, a simple model,
and real processes under `kill -9`. They also run this page's example and its worker.

**Checked at run time** is the checksum of every record that's read. Each time that coordinator.log is
loaded, it's also checked against the receipt, and against any markers past the partitions' ends.

`stet prove --thorough` checks the proofs, and `stet test --thorough --scripts` runs all of the tests.
AGENTS.md says where to find the code and the tests for each subject.
