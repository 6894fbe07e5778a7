# Notes

## Open questions
None.

## Rules that must always hold
1. Nobody sees half a batch: a transaction is committed in all of its partitions or in none,
   whatever crashes, and it's never committed with a message missing.
2. A reader never receives an aborted message, and never reaches or passes the first message of a
   transaction that is still undecided, whatever trouble another partition is in.
3. A committed message is read exactly once, in the order that it was appended, even if it was sent
   twice.
4. What I was told stays true: a reply is only given once it would survive a power cut, and a
   decision never changes.
5. A producer that has been replaced or forgotten can't write, commit or abort any more, even once
   its name is in use again.
6. After a `commit` of an undecided batch is refused as `wrong-count`, its producer commits no later
   batch until that one is decided.
7. A position moves exactly when its batch commits, whatever crashes. It never moves without the
   batch's messages, nor they without it.
8. However workers race, a consumer's committed advances in a partition join end to end from 0, with
   no overlap and no hole. They never pass an undecided message, or the partition's end.
9. Forgetting a producer never changes a committed message or a committed position. Once I'm told
   `forgotten`, nothing that it left undecided holds up a reader or a consumer, whatever crashes.
10. Damaged files are reported. They never turn into wrong or missing messages, split a batch, take
    back a reply or move a position. Damage includes a misplaced entry in coordinator.log and, in a
    store that has an id, a misplaced record or another store's segment.
11. Trouble in one partition never stops a read of another. Within a partition, a sealed segment that
    can't be opened stops only the reads that would need it if it were missing.
12. A busy producer never keeps another command waiting for as long as it stays busy.

README.md's known limits say where rules 4 to 7 and 9 to 11 fall short: some damage can't be found, and
an unfinished turn's bytes take every reader's memory.

## Other rules

### Requests
- A name is 1 to 200 of a-z, 0-9, `-` and `_`, since a partition's name goes into file names.
- A message is the rest of its line, byte for byte, and may be empty. It can't hold a newline.
- A blank line gets no reply. A last line with no newline is refused, since it may have been cut off.
- `run` carries on after a refusal.
- Only a producer's latest transaction is remembered. A request for an earlier one is `stale`.
- A new epoch may reuse any number above `last-committed`, which is 0 before the first commit.
- A duplicate's partition has to exist, though it needn't be the first one's.
- A transaction with no messages can be committed or aborted, and that uses up its number. One that a
  `wrong-count` started is open like any other. `status` shows it with `messages 0`, and while it's
  empty it holds up no reader.
- A forgotten name's next producer gets the next epoch, and from then on the earlier ones are `fenced`.
  Starting again at 1 would let the forgotten producer back in, and give two transactions one ID,
  against rules 2, 3, 5 and 9.

### Reading
- A commit needn't become readable in all of its partitions at the same moment. One may show it while
  another still has it waiting behind an undecided message.
- `--from` doesn't get a reader past an undecided message that comes before that offset.
- A position may rest on an aborted message, or pass messages that nobody has read.

### Turns
- Processes that come within the same tenth of a second get their turns in any order. A `run` counts
  as waiting since its last turn. One that's suspended while it waits holds up the others for about a
  second.
- The queue for turns needs coordinator.receipt, locks on its bytes, and a shared clock. Without them,
  processes still take turns, but in no order.
- A segment is only sealed at the end of a turn.

### Damaged segments
- A damaged segment stops only the reads and turns that need it. A read needs the seal before its
  first segment, and the seals up to the markers that it has to wait for.
- An `advance` needs its partition's active segment, and the seal before it, but only once nothing
  but `past-stable` could refuse it. Damage there doesn't stop `position`, or the decision on a
  transaction that only advanced there.
- A transaction isn't decided while one of its partitions' active segments is missing, cut short
  or another store's. A running writer checks that before each write, by the file's first frame, so it
  notices even in a store with no id, unless the two files begin with the same record.
- A whole segment of another store is damage even past a partition's logged end, to `check` and to any
  command that comes to it as the partition's active segment.
- Owed markers are delivered together. While one can't be, every transaction that its turn decided
  is undecided to readers, even one that's only in sound partitions. Positions go by the logged
  decisions, so one may then be past a message that readers are still waiting at.
- A partition's file that can't be opened also holds up owed markers, since it might show that the
  log has lost entries. `read` and `dump` name the first file that got in the way, which on a full
  disk may be coordinator.log.

### A damaged log
- Every command that opens the store reports damage, and changes nothing, if coordinator.log is behind
  the receipt, if a partition has a marker that it has never heard of, or if an entry is misplaced, even
  harmlessly. Such a marker counts against the log even if its segment really came from another copy or
  another store. That stops every read, so there rule 10 wins over rule 11.
- A running writer doesn't read its own log again while the size is right, so it answers as if no
  entries had changed places.
- A receipt that's missing, or whose contents can't be made out, is ignored. A marker in a partition
  that an older copy of the log doesn't know is then only reported by `check` and by creating that
  partition. A receipt that can't be opened gives exit 3, since it might show a cut log.
