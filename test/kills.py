#!/usr/bin/env python3
"""Several producers publish to the same partitions at once, and keep getting killed.

Each replacement resumes after the last commit that the store reports. Meanwhile a consumer follows
every partition. It has to get each committed message once, in order, and nothing else.
"""
import random
import threading
from concurrent.futures import ThreadPoolExecutor

from commands import batchlog, start_writer

PARTITIONS = ["orders", "stock", "payments"]
PRODUCERS = ["ann", "bob", "cat"]
BATCHES = 60
ABORTED = range(5, BATCHES, 5)


class Killed(Exception):
    pass


def publish(name, process, acknowledged):
    def ask(request):
        try:
            process.stdin.write(f"{request}\n".encode())
        except BrokenPipeError:
            raise Killed
        reply = process.stdout.readline().decode().split()
        if not reply:
            raise Killed
        assert reply[0] != "refused", (request, reply)
        return reply

    _, _, epoch, _, last = ask(f"register {name}")
    assert int(last) >= max(acknowledged, default=0), "an acknowledged commit was lost"
    for number in range(int(last) + 1, BATCHES + 1):
        batch = f"{name}/{epoch}/{number}"
        for ordinal, partition in enumerate(PARTITIONS, 1):
            ask(f"send {batch} {ordinal} {partition} {name} {number}")
        if number in ABORTED:
            ask(f"abort {batch}")
        else:
            ask(f"commit {batch} {len(PARTITIONS)}")
            acknowledged.append(number)


def produce(name):
    acknowledged = []
    for kills in range(500):
        with start_writer(bufsize=0) as process:
            # Each one may live a little longer than the last, so that a slow disk finishes too.
            killer = threading.Timer(random.uniform(0, 0.02 + 0.003 * kills**1.5), process.kill)
            killer.start()
            try:
                publish(name, process, acknowledged)
                return kills
            except Killed:
                assert process.wait() == -9, "the program ended by itself"
            finally:
                killer.cancel()
    raise AssertionError(f"{name} never finished")


def follow(received):
    for partition, lines in received.items():
        start = int(lines[-1].split()[0]) + 1 if lines else 0
        lines += batchlog("read", "log", partition, "--from", str(start)).splitlines()


batchlog("init", "log", "--segment-bytes", "500")
batchlog("run", "log", requests="".join(f"create {partition}\n" for partition in PARTITIONS))

received = {partition: [] for partition in PARTITIONS}
with ThreadPoolExecutor(len(PRODUCERS)) as pool:
    jobs = [pool.submit(produce, name) for name in PRODUCERS]
    while not all(job.done() for job in jobs):
        follow(received)
    print(sum(job.result() for job in jobs), "kills")
follow(received)

committed = [number for number in range(1, BATCHES + 1) if number not in ABORTED]
for partition, lines in received.items():
    assert lines == batchlog("read", "log", partition).splitlines()
    for name in PRODUCERS:
        numbers = [int(number) for _, sender, number in map(str.split, lines) if sender == name]
        assert numbers == committed, (partition, name, numbers)
assert batchlog("check", "log") == "ok\n"
