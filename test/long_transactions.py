#!/usr/bin/env python3
"""Reading behind a long transaction takes about as long as reading the same messages without one."""
import resource

from commands import batchlog, start_writer

SEGMENTS = 3000
ABORTS = 100  # in each segment

# Each partition's long transactions, by the segments that they start and are committed in.
LONG_TRANSACTIONS = {
    "free": [],
    "single": [(0, SEGMENTS - 1)],
    "overlapped": [(0, SEGMENTS * 3 // 4), (SEGMENTS // 4, SEGMENTS - 1)],
}


def write_store():
    batchlog("init", "log", "--segment-bytes", "1")
    with start_writer(text=True) as writer:

        def take_turn(requests):
            writer.stdin.write("\n".join(requests) + "\n")
            writer.stdin.flush()
            for _ in requests:
                writer.stdout.readline()

        take_turn(["register p"] + [f"create {partition}" for partition in LONG_TRANSACTIONS])
        for segment in range(SEGMENTS):
            take_turn(list(requests_in(segment)))
    assert writer.returncode == 0


def requests_in(segment):
    for partition, spans in LONG_TRANSACTIONS.items():
        for start, end in spans:
            producer = f"{partition}{start}"
            if segment == start:
                yield f"register {producer}"
                yield f"send {producer}/1/1 1 {partition}"
            if segment == end:
                yield f"commit {producer}/1/1 1"
    for number in range(segment * ABORTS + 1, (segment + 1) * ABORTS + 1):
        for ordinal, partition in enumerate(LONG_TRANSACTIONS, 1):
            yield f"send p/1/{number} {ordinal} {partition}"
        yield f"abort p/1/{number}"


def cpu_seconds(*arguments):
    def used():
        usage = resource.getrusage(resource.RUSAGE_CHILDREN)
        return usage.ru_utime + usage.ru_stime

    before = used()
    batchlog(*arguments)
    return used() - before


write_store()
free = cpu_seconds("read", "log", "free")
slow = [
    f"{partition} from {start}: {seconds:.2f} s against {free:.2f} s"
    for partition in LONG_TRANSACTIONS
    for start in (0, 10 * ABORTS)
    if (seconds := cpu_seconds("read", "log", partition, "--from", str(start))) > 10 * free
]
assert not slow, slow
