# Reviews

## 2027-01-07, at f890258

I tried these on the built program, and found nothing wrong:
- 440,000 random requests of every kind against a model of my own, with one or three running writers,
  restarts, odd bytes in messages, and segments from 1 byte to 1 MiB.
- 150 signals to a busy writer, a trickling pipe, closed and full outputs, a file size limit, `read`
  piped into `run`, and three of README.md's workers at once.
- Odd names, the largest numbers, a store reached through a link, and `forget` in a store that the
  version before it wrote.
- A 600 MB message, 20,000 partitions, 200,000 open transactions, 500,000 held positions, and one name
  forgotten 300,000 times. No command took over 10 s.

I tried no power cut, and no file that's denied or gives a read error. Each bug below needs a store's
files to be harmed or changed from outside.

### Bugs, worst first

**1. A misplaced entry in coordinator.log loses committed messages, and `check` says `ok`.** The log
has entries while a writer runs, and after one is killed. This repeats one of them at its end:

```sh
batchlog init s
{ printf 'create a\ncreate b\nregister p\n'; sleep 1
  printf 'send p/1/1 1 a one\ncommit p/1/1 1\n'; sleep 1
  printf 'send p/1/2 1 a two\nsend p/1/2 2 b two\ncommit p/1/2 2\n'; sleep 2
} | timeout -s KILL 3 batchlog run s
python3 -c "
f = open('s/coordinator.log', 'r+b'); frames = []
while size := f.read(8): frames.append(size + f.read(4 + int.from_bytes(size, 'little')))
f.write(frames[-3])"
batchlog read s a; batchlog read s b; batchlog check s
```

- Right: exit 4, or else both messages of `a`. Rules 1, 6 and 7 in NOTES.md rule out anything else, and
  this isn't in README.md's list of damage that isn't found. The store has an id, and its receipt.
- Seen: `a` gives only `0 one`, `b` gives `0 two`, and `check` prints `ok`, all with exit 0. So half of
  batch 2 is gone. The next send to `a` gets `stored 1`, and writes over the lost message.
- If `frames[-2]` and `frames[-4]` change places instead, batch 2 is readable and `check` prints `ok`,
  but `register p` says `last-committed 1`, so the producer would publish batch 2 again.
- In another store, repeating the entry of an earlier advance set a position back from 2 to 1, and let a
  forgotten producer advance and commit again (rules 5 and 12). `check` printed `ok` there too.

**2. A running writer commits into another store's segment, and the batch is lost.** Its active
segment is replaced by a longer one between two turns, as by a mistaken restore:

```sh
batchlog init t; batchlog init o
printf 'create a\nregister x\nsend x/1/1 1 a %0500d\ncommit x/1/1 1\n' 0 | batchlog run o
{ printf 'create a\ncreate b\nregister p\nsend p/1/1 1 a one\ncommit p/1/1 1\n'; sleep 1
  mv t/a.00000000.segment kept; cp o/a.00000000.segment t/
  printf 'send p/1/2 1 a two\nsend p/1/2 2 b two\ncommit p/1/2 2\n'
} | batchlog run t
cp kept t/a.00000000.segment; batchlog read t a; batchlog read t b
```

- Right: the second turn exits 4 with no reply, and changes nothing. NOTES.md says that another store's
  segment is damage "to any command that comes to it as the partition's active segment". Putting the
  right file back should then mend the store.
- Seen: `stored 1`, `stored 0`, `committed` and exit 0. The other store's file is cut from 582 bytes to
  142. `b` shows its half of the batch, and `read t a` exits 4 with either file in place, so even
  `one` can't be read any more (rules 1 and 6).

**3. A sealed segment that can't be opened stops reads that don't need it.**

```sh
batchlog init u --segment-bytes 1; printf 'create a\nregister p\n' | batchlog run u
for n in 1 2 3 4 5 6 7 8; do printf "send p/1/$n 1 a m$n\ncommit p/1/$n 1\n" | batchlog run u; done
mv u/a.00000004.segment archived; ln -s ../archived u/a.00000004.segment
batchlog read u a --from 7; batchlog read u a --limit 1
```

- Right: `7 m8` and `0 m1`, which is what they print if that segment is simply missing. By NOTES.md, a
  damaged segment stops only the reads that need it, and neither read needs that one or its seal.
- Seen: both print no message and exit 3, with "it's a symbolic link, which isn't followed". A folder
  or a named pipe in the segment's place stops them too.

**4. A receipt that can't be opened stops every command.** In a sound store `u`, run
`mv u/coordinator.receipt receipt; ln -s ../receipt u/coordinator.receipt`.

- Right: `read` prints the messages. NOTES.md says "A receipt that's missing or unreadable is ignored".
  If that only means unreadable contents, it's the sentence that's wrong.
- Seen: `read`, `dump`, `status`, `check` and `run` all exit 3. A folder in its place stops `read` and
  `status` too. With no receipt at all, `check` prints `ok`.

### Known gaps, for the owner to decide

README.md or NOTES.md names each of these. I tried them, and they could hurt a user.

- **A late `forget` hits the name's new producer.** After `forget p`, `register p`, a commit and the
  same `forget p` again, `register p` says `last-committed 0`, so a producer that resumes from there
  publishes its batches twice. Yet README.md says of every unanswered request that it's safe to send
  again. Should that have a warning, or `forget` take an epoch?
- **One lost segment can hold up a sound partition for good.** With a transaction open in `a` and `b`,
  remove `a`'s active segment. `forget` and `status` exit 4, and `read` of `b` exits 0 without the
  committed messages behind that transaction, and with no warning. Only a backup of that segment gets
  `b` going again. Should an abort be possible there?
- **Restoring coordinator.log together with its receipt undoes work silently,** if that work left no
  marker. A committed advance went back to 0 and a forgotten producer came back, and `check` said `ok`.
- **A segment from a copy of the same store is believed.** A store that had committed `pay 10` read
  `pay 99` from its copy's segment, and `check` said `ok`.
- **`duplicate` compares only the ID and N.** A different text, or an advance, under a used N got
  `duplicate`, and the batch committed without it.
- **Forgotten names still cost time.** After 300,000 of them, coordinator.log had 9.7 MB, each `read`
  took 0.1 s, and a `run` of one `position` took 0.24 s.
