#!/usr/bin/env python3
"""Runs README.md's example and its worker as shown. Then two workers race, and keep getting killed.

Each committed order has to be billed once, in order.
"""
import os
import random
import re
import shutil
import signal
import subprocess
import tempfile
from concurrent.futures import ThreadPoolExecutor
from pathlib import Path

ORDERS = 10_000
MISTAKES = range(7, ORDERS, 7)

readme = (Path(__file__).resolve().parent.parent / "README.md").read_text()
example, worker = re.findall(r"```sh\n(.*?)```", readme, re.DOTALL)
Path("worker.sh").write_text(worker)
os.mkdir("bin")
os.symlink(os.path.abspath(os.environ["PROGRAM"]), "bin/batchlog")
os.environ["PATH"] = os.path.abspath("bin") + os.pathsep + os.environ["PATH"]


def shell(script, requests=""):
    return subprocess.run(
        ["sh", "-ec", script], input=requests, text=True, stdout=subprocess.PIPE, check=True
    ).stdout


def invoices():
    return [line.split(" ", 1)[1] for line in shell("batchlog read log invoices").splitlines()]


def publish_orders():
    requests = ["register shop"]
    for order in range(2, ORDERS + 1):
        batch = f"shop/2/{order}"
        requests.append(f"send {batch} 1 orders order {order} placed")
        requests.append(f"abort {batch}" if order in MISTAKES else f"commit {batch} 1")
    shell("batchlog run log", "\n".join(requests) + "\n")


def keep_killing(producer):
    for kills in range(500):
        process = subprocess.Popen(
            ["sh", "worker.sh", producer], stdout=subprocess.DEVNULL, start_new_session=True
        )
        try:
            # Each one may live a little longer than the last, so that a slow disk finishes too.
            assert process.wait(random.uniform(0, 0.05 + 0.001 * kills**1.5)) == 0
            return kills
        except subprocess.TimeoutExpired:
            os.killpg(process.pid, signal.SIGKILL)
            process.wait()
    raise AssertionError(f"{producer} never finished")


def check_bytes(orders, sh, locale):
    """Each order gets one invoice, byte for byte, in a store of its own."""
    with tempfile.TemporaryDirectory(dir=".") as folder:

        def run(*command, requests=b""):
            return subprocess.check_output(
                command, input=requests, cwd=folder, env={**os.environ, "LC_ALL": locale}
            )

        sends = [b"send s/1/1 %d orders %s\n" % sent for sent in enumerate(orders, 1)]
        batch = b"".join(sends) + b"commit s/1/1 %d\n" % len(orders)
        run("batchlog", "init", "log")
        run("batchlog", "run", "log", requests=b"create orders\nregister s\n" + batch)
        os.symlink(shutil.which(sh), f"{folder}/sh")
        run("./sh", "../worker.sh")
        billed = b"".join(b"%d invoice for %s\n" % order for order in enumerate(orders))
        assert run("batchlog", "read", "log", "invoices") == billed, (sh, locale)
        assert run("batchlog", "read", "log", "orders", "--consumer", "billing") == b""


check_bytes([b"caf\xe9", b"tea"], "bash", "C.UTF-8")

# Every byte that the worker can carry, alone, doubled, and at an order's start, middle and end.
carried = [bytes([byte]) for byte in range(1, 256) if byte != ord("\n")]
shapes = [b"_", b"__", b"_x", b"x_x", b"x_", b"\\_", b"\xe2\x82_", b"\xf0_"]
odd_orders = [b""] + [shape.replace(b"_", byte) for byte in carried for shape in shapes]
for sh in filter(shutil.which, ["dash", "bash"]):
    for locale in ["C", "C.UTF-8"]:
        check_bytes(odd_orders, sh, locale)

shell(example)
for _ in range(2):
    shell("sh worker.sh")
    assert invoices() == ["invoice for order 1 placed"]

publish_orders()
with ThreadPoolExecutor(2) as pool:
    print(sum(pool.map(keep_killing, ["bill", "spare"])), "kills")

billed = [order for order in range(1, ORDERS + 1) if order not in MISTAKES]
assert invoices() == [f"invoice for order {order} placed" for order in billed]
assert shell("batchlog read log orders --consumer billing") == ""
assert shell("batchlog check log") == "ok\n"
