# Notes

## Open questions
- **Should a transaction time out?** The spec gives no limit, so there is none. An undecided
  transaction survives a restart, and holds up the readers of its partitions until its producer
  decides it or is registered again.
- **Must a commit become readable in every partition at the same moment?** It can't, since a reader
  may not pass another producer's undecided message. The outcome is the same everywhere, but one
  partition may show a committed transaction while another still has it waiting.
- **May old segments be removed?** The spec doesn't mention retention, so everything is kept.

## Rules that must always hold
1. Nobody sees half a batch: a transaction is committed in all of its partitions or in none,
   whatever crashes, and it's never committed with a message missing.
2. A reader never passes the first message of a transaction that is still undecided.
3. A reader never receives an aborted message.
4. A committed message is read exactly once, in the order that it was appended, even if it was sent
   twice.
5. A producer that has been replaced can't write, commit or abort any more.
6. What I was told stays true: a reply is only given once it would survive a power cut, and a
   decision never changes.
7. Damaged files are reported. They never turn into wrong or missing messages.
