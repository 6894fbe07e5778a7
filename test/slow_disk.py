#!/usr/bin/env python3
"""A producer keeps the store busy on a disk whose syncs take 10 ms. Other commands still get in."""
import fcntl
import itertools
import os
import signal
import subprocess
import sys
import tempfile
import threading
import time

from commands import PROGRAM, batchlog, run, start_writer

LONGEST_WAIT = 5  # seconds
SLOW_DISK = "strace -f --seccomp-bpf -o /dev/null -e trace=fsync -e inject=fsync:delay_enter=10ms"


def feed(producer, stop):
    for n in itertools.count(1):
        batch = f"p/1/{n}"
        sends = f"send {batch} 1 a{n % 16} x\nsend {batch} 2 a{n % 16 + 16} y\n"
        producer.stdin.write(f"{sends}commit {batch} 2\n".encode())
        if stop.wait(0.02):
            return producer.stdin.close()


if subprocess.run(f"{SLOW_DISK} true", shell=True).returncode != 0:
    with open(os.environ["SKIP_FILE"], "w") as reason:
        reason.write("strace is needed to slow the disk")
    sys.exit()

# In memory, a sync takes just its 10 ms, however busy the other scripts keep the real disk.
scratch = tempfile.TemporaryDirectory(dir="/dev/shm" if os.access("/dev/shm", os.W_OK) else ".")
os.chdir(scratch.name)

batchlog("init", "log", timeout=LONGEST_WAIT)
creates = "".join(f"create a{n}\n" for n in range(32))
batchlog("run", "log", requests=f"{creates}create quiet\nregister p\n", timeout=LONGEST_WAIT)

producer = start_writer(under=SLOW_DISK.split(), stdout=subprocess.DEVNULL, bufsize=0)
stop = threading.Event()
threading.Thread(target=feed, args=(producer, stop)).start()
try:
    for round in range(3):
        time.sleep(1)
        assert batchlog("read", "log", "quiet", timeout=LONGEST_WAIT) == ""
        time.sleep(1)
        assert "producer p epoch 1" in batchlog("status", "log", timeout=LONGEST_WAIT)
        time.sleep(1)
        reply = batchlog("run", "log", requests="forget dead\n", timeout=LONGEST_WAIT)
        assert reply == "forgotten\n"

        # The copy is made between two turns, whichever they are.
        time.sleep(1)
        run("flock", "log", "cp", "-r", "log", f"copy{round}", timeout=LONGEST_WAIT)
        assert batchlog("check", f"copy{round}", timeout=LONGEST_WAIT) == "ok\n"

    # A waiter that's suspended or killed holds nobody up.
    for sent in (signal.SIGSTOP, signal.SIGKILL):
        holder = os.open("log", os.O_RDONLY)
        fcntl.flock(holder, fcntl.LOCK_EX)
        with subprocess.Popen([PROGRAM, "status", "log"]) as waiter:
            time.sleep(0.5)
            waiter.send_signal(sent)
            time.sleep(0.1)
            os.close(holder)
            try:
                assert batchlog("read", "log", "quiet", timeout=LONGEST_WAIT) == ""
            finally:
                waiter.kill()
finally:
    stop.set()
    producer.wait()
assert producer.returncode == 0
