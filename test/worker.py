#!/usr/bin/env python3
"""Tries README.md's example and its worker, just as they're shown there:

1. The worker bills orders of any bytes but NUL, byte for byte, under each shell and locale.
2. The example prints what's shown, and the worker bills its order once, however often it's run.
3. Two workers race and keep getting killed, and still bill each committed order once, in order.
"""
import os
import random
import re
import shutil
import signal
import subprocess
import tempfile
from concurrent.futures import ThreadPoolExecutor
from pathlib import Path

from commands import PROGRAM, batchlog, run

ORDERS = 10_000
MISTAKES = range(7, ORDERS, 7)

README = (Path(__file__).resolve().parent.parent / "README.md").read_text()
*EXAMPLE_STEPS, WORKER = re.findall(r"```sh\n(.*?)```", README, re.DOTALL)
EXAMPLE_OUTPUTS = re.findall(r"```text\n(.*?)```", README, re.DOTALL)


def install():
    """Saves the worker, and puts the program on the PATH as batchlog."""
    Path("worker.sh").write_text(WORKER)
    os.mkdir("bin")
    os.symlink(PROGRAM, "bin/batchlog")
    os.environ["PATH"] = os.path.abspath("bin") + os.pathsep + os.environ["PATH"]


def check_copied(orders, sh, locale):
    """Each order gets one invoice, byte for byte, in a store of its own."""
    with tempfile.TemporaryDirectory(dir=".") as folder:
        log = f"{folder}/log"
        sends = [b"send s/1/1 %d orders %s\n" % sent for sent in enumerate(orders, 1)]
        batch = b"".join(sends) + b"commit s/1/1 %d\n" % len(orders)
        batchlog("init", log)
        batchlog("run", log, requests=b"create orders\nregister s\n" + batch)

        os.symlink(shutil.which(sh), f"{folder}/sh")
        run("./sh", "../worker.sh", cwd=folder, env={**os.environ, "LC_ALL": locale})
        billed = b"".join(b"%d invoice for %s\n" % order for order in enumerate(orders))
        assert batchlog("read", log, "invoices", requests=b"") == billed, (sh, locale)
        assert batchlog("read", log, "orders", "--consumer", "billing") == ""


def check_bytes():
    check_copied([b"caf\xe9", b"tea"], "bash", "C.UTF-8")

    # Every byte that the worker can carry, alone, doubled, and at an order's start, middle and end.
    carried = [bytes([byte]) for byte in range(1, 256) if byte != ord("\n")]
    shapes = [b"_", b"__", b"_x", b"x_x", b"x_", b"\\_", b"\xe2\x82_", b"\xf0_"]
    odd_orders = [b""] + [shape.replace(b"_", byte) for byte in carried for shape in shapes]
    for sh in filter(shutil.which, ["dash", "bash"]):
        for locale in ["C", "C.UTF-8"]:
            check_copied(odd_orders, sh, locale)


def invoices():
    return [line.split(" ", 1)[1] for line in batchlog("read", "log", "invoices").splitlines()]


def check_example():
    assert [run("sh", "-ec", step) for step in EXAMPLE_STEPS] == EXAMPLE_OUTPUTS
    for _ in range(2):
        run("sh", "worker.sh")
        assert invoices() == ["invoice for order 1 placed"]


def publish_orders():
    requests = ["register shop"]
    for order in range(2, ORDERS + 1):
        batch = f"shop/2/{order}"
        requests.append(f"send {batch} 1 orders order {order} placed")
        requests.append(f"abort {batch}" if order in MISTAKES else f"commit {batch} 1")
    batchlog("run", "log", requests="\n".join(requests) + "\n")


def keep_killing(producer):
    for kills in range(500):
        process = subprocess.Popen(
            ["sh", "worker.sh", producer], stdout=subprocess.DEVNULL, start_new_session=True
        )
        try:
            # Each one may live a little longer than the last, so that a slow disk finishes too.
            assert process.wait(random.uniform(0, 0.05 + 0.001 * kills**1.5)) == 0
            return kills
        except subprocess.TimeoutExpired:
            os.killpg(process.pid, signal.SIGKILL)
            process.wait()
    raise AssertionError(f"{producer} never finished")


def check_killed_workers():
    """This goes on in the example's store."""
    publish_orders()
    with ThreadPoolExecutor(2) as pool:
        print(sum(pool.map(keep_killing, ["bill", "spare"])), "kills")

    billed = [order for order in range(1, ORDERS + 1) if order not in MISTAKES]
    assert invoices() == [f"invoice for order {order} placed" for order in billed]
    assert batchlog("read", "log", "orders", "--consumer", "billing") == ""
    assert batchlog("check", "log") == "ok\n"


install()
check_bytes()
check_example()
check_killed_workers()
