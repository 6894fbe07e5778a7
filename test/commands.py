"""How the Python scripts run the built program, and other commands."""
import os
import subprocess

PROGRAM = os.path.abspath(os.environ["PROGRAM"])


def run(*command, requests="", **options):
    """Returns what a command prints, as bytes if the requests are bytes. It has to succeed."""
    is_text = isinstance(requests, str)
    return subprocess.check_output(command, input=requests, text=is_text, **options)


def batchlog(*arguments, **options):
    return run(PROGRAM, *arguments, **options)


def start_writer(under=(), stdout=subprocess.PIPE, **options):
    """Starts `batchlog run log`, with a pipe for its requests. `under` is a command to run it by."""
    command = [*under, PROGRAM, "run", "log"]
    return subprocess.Popen(command, stdin=subprocess.PIPE, stdout=stdout, **options)
