# Reviews

## 2027-01-07, at f890258

I tried these on the built program, and found nothing wrong:
- 440,000 random requests of every kind against a model of my own, with one or three running writers,
  restarts, odd bytes in messages, and segments from 1 byte to 1 MiB.
- 150 signals to a busy writer, a trickling pipe, closed and full outputs, a file size limit, `read`
  piped into `run`, and three of README.md's workers at once.
- Odd names, the largest numbers, a store reached through a link, and `forget` in a store that the
  version before it wrote.
- A 600 MB message, 20,000 partitions, 200,000 open transactions, 500,000 held positions, and one name
  forgotten 300,000 times. No command took over 10 s.

I tried no power cut, and no file that's denied or gives a read error. Each bug below needs a store's
files to be harmed or changed from outside.

### Bugs, worst first

**1. A misplaced entry in coordinator.log loses committed messages, and `check` says `ok`.** The log
has entries while a writer runs, and after one is killed. This repeats one of them at its end:

```sh
batchlog init s
{ printf 'create a\ncreate b\nregister p\n'; sleep 1
  printf 'send p/1/1 1 a one\ncommit p/1/1 1\n'; sleep 1
  printf 'send p/1/2 1 a two\nsend p/1/2 2 b two\ncommit p/1/2 2\n'; sleep 2
} | timeout -s KILL 3 batchlog run s
python3 -c "
f = open('s/coordinator.log', 'r+b'); frames = []
while size := f.read(8): frames.append(size + f.read(4 + int.from_bytes(size, 'little')))
f.write(frames[-3])"
batchlog read s a; batchlog read s b; batchlog check s
```

- Right: exit 4, or else both messages of `a`. Rules 1, 6 and 7 in NOTES.md rule out anything else, and
  this isn't in README.md's list of damage that isn't found. The store has an id, and its receipt.
- Seen: `a` gives only `0 one`, `b` gives `0 two`, and `check` prints `ok`, all with exit 0. So half of
  batch 2 is gone. The next send to `a` gets `stored 1`, and writes over the lost message.
- If `frames[-2]` and `frames[-4]` change places instead, batch 2 is readable and `check` prints `ok`,
  but `register p` says `last-committed 1`, so the producer would publish batch 2 again.
- In another store, repeating the entry of an earlier advance set a position back from 2 to 1, and let a
  forgotten producer advance and commit again (rules 5 and 12). `check` printed `ok` there too.

**2. A running writer commits into another store's segment, and the batch is lost.** Its active
segment is replaced by a longer one between two turns, as by a mistaken restore:

```sh
batchlog init t; batchlog init o
printf 'create a\nregister x\nsend x/1/1 1 a %0500d\ncommit x/1/1 1\n' 0 | batchlog run o
{ printf 'create a\ncreate b\nregister p\nsend p/1/1 1 a one\ncommit p/1/1 1\n'; sleep 1
  mv t/a.00000000.segment kept; cp o/a.00000000.segment t/
  printf 'send p/1/2 1 a two\nsend p/1/2 2 b two\ncommit p/1/2 2\n'
} | batchlog run t
cp kept t/a.00000000.segment; batchlog read t a; batchlog read t b
```

- Right: the second turn exits 4 with no reply, and changes nothing. NOTES.md says that another store's
  segment is damage "to any command that comes to it as the partition's active segment". Putting the
  right file back should then mend the store.
- Seen: `stored 1`, `stored 0`, `committed` and exit 0. The other store's file is cut from 582 bytes to
  142. `b` shows its half of the batch, and `read t a` exits 4 with either file in place, so even
  `one` can't be read any more (rules 1 and 6).

**3. A sealed segment that can't be opened stops reads that don't need it.**

```sh
batchlog init u --segment-bytes 1; printf 'create a\nregister p\n' | batchlog run u
for n in 1 2 3 4 5 6 7 8; do printf "send p/1/$n 1 a m$n\ncommit p/1/$n 1\n" | batchlog run u; done
mv u/a.00000004.segment archived; ln -s ../archived u/a.00000004.segment
batchlog read u a --from 7; batchlog read u a --limit 1
```

- Right: `7 m8` and `0 m1`, which is what they print if that segment is simply missing. By NOTES.md, a
  damaged segment stops only the reads that need it, and neither read needs that one or its seal.
- Seen: both print no message and exit 3, with "it's a symbolic link, which isn't followed". A folder
  or a named pipe in the segment's place stops them too.

**4. A receipt that can't be opened stops every command.** In a sound store `u`, run
`mv u/coordinator.receipt receipt; ln -s ../receipt u/coordinator.receipt`.

- Right: `read` prints the messages. NOTES.md says "A receipt that's missing or unreadable is ignored".
  If that only means unreadable contents, it's the sentence that's wrong.
- Seen: `read`, `dump`, `status`, `check` and `run` all exit 3. A folder in its place stops `read` and
  `status` too. With no receipt at all, `check` prints `ok`.

### Known gaps, for the owner to decide

README.md or NOTES.md names each of these. I tried them, and they could hurt a user.

- **A late `forget` hits the name's new producer.** After `forget p`, `register p`, a commit and the
  same `forget p` again, `register p` says `last-committed 0`, so a producer that resumes from there
  publishes its batches twice. Yet README.md says of every unanswered request that it's safe to send
  again. Should that have a warning, or `forget` take an epoch?
- **One lost segment can hold up a sound partition for good.** With a transaction open in `a` and `b`,
  remove `a`'s active segment. `forget` and `status` exit 4, and `read` of `b` exits 0 without the
  committed messages behind that transaction, and with no warning. Only a backup of that segment gets
  `b` going again. Should an abort be possible there?
- **Restoring coordinator.log together with its receipt undoes work silently,** if that work left no
  marker. A committed advance went back to 0 and a forgotten producer came back, and `check` said `ok`.
- **A segment from a copy of the same store is believed.** A store that had committed `pay 10` read
  `pay 99` from its copy's segment, and `check` said `ok`.
- **`duplicate` compares only the ID and N.** A different text, or an advance, under a used N got
  `duplicate`, and the batch committed without it.
- **Forgotten names still cost time.** After 300,000 of them, coordinator.log had 9.7 MB, each `read`
  took 0.1 s, and a `run` of one `position` took 0.24 s.

## 2027-01-07, a second review, at 4ae6a9d

The code hasn't changed since the review above, so I looked where that one didn't. I tried these on the
built program, and found nothing wrong:
- 11,000 runs of `run`, `read`, `status`, `dump` and `check` in which one file operation got a read or
  write error, a denial, a full disk, an interruption or a kill, with and without owed markers. A turn
  always happened whole or not at all, and no answer was silently wrong.
- 20,000 stores as a power cut could leave them, rebuilt from the program's system calls with unsynced
  sectors and file names kept or lost at random, even after a kill. No reply was taken back, and no
  batch was split or parted from its position.
- 468 stores from six earlier versions, most of them killed in mid-turn, then read and added to.
- Names that look like options, odd option values, a closed standard input, 20,000 partitions made one
  request at a time (43 s), and up to 16 steady producers beside a reader.

The errors and the slow disk came from `strace`, and the power cuts were modelled. Neither bug below
needs a harmed file.

### Bugs, worst first

**1. On a slow disk, one steady producer shuts out every other command for minutes.** This one commits
50 small batches a second for three minutes, and doesn't wait for its replies. `strace` only makes each
of its syncs take 10 ms, as a spinning or network disk might:

```sh
batchlog init s
{ seq -f 'create a%g' 0 31; printf 'create quiet\nregister p\n'; } | batchlog run s >/dev/null
python3 -uc "
import time
for n in range(1, 9001):
    print(f'send p/1/{n} 1 a{n%16} x\nsend p/1/{n} 2 a{n%16+16} y\ncommit p/1/{n} 2'); time.sleep(.02)
" | strace -f --seccomp-bpf -o /dev/null -e trace=fsync -e inject=fsync:delay_enter=10ms \
    batchlog run s >/dev/null &
sleep 5; for i in 1 2 3 4 5 6 7 8; do time batchlog read s quiet; done    # in bash
```

- Right: each read of the empty partition waits for a turn or two, so a second or two. README.md says
  that any number of processes can use a store at once, and that they take turns.
- Seen: the first four reads took 7, 1, 8 and 164 s, and the fourth only ended when the producer did.
  In place of the read, `status` waited 176 s and `echo 'forget dead' | batchlog run s` 167 s, also
  until the end. So consumers and other producers stall too. A stalled command prints "waiting for the
  lock on s: end the run that has it".
- The wait is a matter of chance, but all four runs at this rate had one of over 160 s. With 100 batches
  a second over 8 partitions, the longest was 100 s in one run and 13 s in another. Without the delay,
  on this machine's fast disk, the longest that I saw under any load was 7 s.

**2. Where `sh` is bash, README.md's worker can skip an order for good.** It needs a UTF-8 locale, and
an order that ends in the first byte of a UTF-8 character, as Latin-1 `café` does. I used bash 5.2:

```sh
batchlog init log; ln -s /bin/bash sh
printf 'create orders\nregister s\nsend s/1/1 1 orders caf\351\nsend s/1/1 2 orders tea\ncommit s/1/1 2\n' |
  batchlog run log
LC_ALL=C.UTF-8 ./sh worker.sh; LC_ALL=C.UTF-8 ./sh worker.sh
batchlog read log invoices; batchlog status log
```

- Right: two invoices, as under dash. README.md says that the worker bills each order exactly once, and
  NOTES.md lets a message hold any byte but a newline.
- Seen: `tea` gets no invoice, yet the position is committed at 2. The first run prints `refused
  malformed` and then `committed`, and exits 1. The second finds nothing to do, and exits 0. The engine
  did as it was asked, so this is a bug in the example, which people will copy.
- Under dash too, the worker drops a NUL byte without a word: the order `a\0b` was billed as `ab`.

### Gaps, for the owner to decide

- **A copy of a store that's being written to is often useless.** README.md says that a whole store can
  be copied, and doesn't say when. With a 32 MB store and up to 100 commits a second, `cp -r` succeeded
  40 times, and 31 of the copies gave "coordinator.log is damaged" to `check` and `read`. All 40 made by
  `flock STORE cp -r STORE COPY` were sound. Nothing repairs a store, so should README.md say how to
  back one up?
- **One bad byte can stop all writing for good.** I killed a writer with markers owed to `a` and `b`,
  and changed a byte in `a`'s active segment. After that `status`, `forget`, and even a `send` or a
  `position` in a third partition exit 4, and `b`'s committed message stays unread. README.md says
  "until that's put right", but only a good copy of that segment can do it.
- **A store from before there were ids never gains their protection.** In one that this version had
  written to, I swapped two records. `read` gave `0 close` and `1 debit` for `debit` and then `close`,
  and `check` said `ok`. README.md names this, but no command tells a user that their store has no id.
- **An unfinished turn's bytes cost every reader.** After a kill while writing 600 MB to `a`, a read of
  one message from `b` took 574 MB of memory and 0.3 s, in place of 3 ms. Turns that didn't write to `a`
  left it so. With `a`'s segment padded to 4 GB, that read took 4 GB, so on a small machine this could
  break rule 9.
