"""What the Python scripts share. It has no #! line, so it isn't run as a test."""
import contextlib
import os
import shutil
import signal
import subprocess
import time
from pathlib import Path

PROGRAM = os.environ["PROGRAM"]


def run(*command, text="", cwd=None):
    """Runs a command that may fail, with `text` as its input, and with its messages in English."""
    return subprocess.run(command, input=text, cwd=cwd, capture_output=True, text=True,
                          env={**os.environ, "LC_ALL": "C"})


def output(*command, text="", cwd=None):
    """Returns what a command prints. It has to succeed."""
    ended = run(*command, text=text, cwd=cwd)
    assert ended.returncode == 0, (command, ended.stderr)
    return ended.stdout


def skip(reason):
    Path(os.environ["SKIP_FILE"]).write_text(reason)
    raise SystemExit


def skip_without_cpp():
    if not shutil.which("cpp"):
        skip("cpp isn't installed")


class Watcher:
    """A running watcher, none of whose variants may fail."""

    def __init__(self, process, variants, visible):
        self.process, self.variants, self.visible = process, variants, visible

    def count_installs(self, step, until_visible=False):
        """Counts and times the installs before the idle line, or before that of the variant on screen."""
        on_screen = f"installed {self.visible}\n"
        last = on_screen if until_visible else f"idle: {self.variants} up to date, 0 failing\n"
        start, installs = time.monotonic(), 0
        for line in self.process.stdout:
            if line == last:
                print(f"{step}: {installs} installed in {time.monotonic() - start:.2f} s")
                return installs
            assert line.startswith("installed"), line
            installs += 1
            if line == on_screen:
                print(f"{step}: the one on screen was number {installs}, at {time.monotonic() - start:.2f} s")
        raise SystemExit("the watcher has quit")


def give_up(*_):
    raise SystemExit("timed out")


@contextlib.contextmanager
def watching(arguments, variants, visible):
    """Runs a watcher, and prints its peak memory at the end. The script then has ten minutes in all."""
    signal.signal(signal.SIGALRM, give_up)
    signal.alarm(600)
    process = subprocess.Popen([PROGRAM, "watch", *arguments], stdout=subprocess.PIPE, text=True)
    try:
        yield Watcher(process, variants, visible)
        status = Path(f"/proc/{process.pid}/status").read_text().splitlines()
        print(*(line for line in status if line.startswith("VmHWM")))
    finally:
        process.terminate()
        process.wait()
