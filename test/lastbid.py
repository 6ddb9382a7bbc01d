"""How the scripts run the built program. This has no #! line, so it isn't run as a script."""
import os
import resource
import shutil
import subprocess
import time
from pathlib import Path

PROGRAM = os.environ["PROGRAM"]


def run(*arguments, market=None, limit=None, input="", timeout=60):
    """Returns the ended process. `limit` is its hard limit on open files."""

    def set_limit():
        resource.setrlimit(resource.RLIMIT_NOFILE, (limit, limit))

    return subprocess.run(
        [PROGRAM, *(["--market", market] if market else []), *arguments],
        preexec_fn=set_limit if limit else None,
        input=input,
        capture_output=True,
        text=True,
        timeout=timeout,
    )


def ok(*arguments, **options):
    """Returns the output of a command that has to succeed."""
    result = run(*arguments, **options)
    assert result.returncode == 0, (arguments[:3], options, result.stderr[:300])
    return result.stdout


def quietly(*arguments, **options):
    """The same, for one that mustn't warn of anything either."""
    result = run(*arguments, **options)
    assert (result.returncode, result.stderr) == (0, ""), (arguments[:3], result.stderr[:300])
    return result.stdout


def timed(label, how, *arguments, **options):
    """Runs a large command by one of the three above, with no time limit, and prints its time."""
    started = time.monotonic()
    outcome = how(*arguments, timeout=None, **options)
    print(f"{label}: {time.monotonic() - started:.3f} s")
    return outcome


def start(*arguments):
    """Returns a running process, whose errors can be read."""
    command = [PROGRAM, *arguments]
    return subprocess.Popen(command, stdout=subprocess.DEVNULL, stderr=subprocess.PIPE)


def listing_file(name, market="market"):
    return Path(market, "private/listings", name)


def sell_many(count, length, market="market"):
    """Lists item0, item1 and so on, quickly, by copying the first one's file."""
    quietly("sell", "item0", "--opening", "10", "--for", length, market=market)
    for number in range(1, count):
        shutil.copy(listing_file("item0", market), listing_file(f"item{number}", market))
