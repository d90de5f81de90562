#!/usr/bin/env python3
# Cuts off the built program's report by a full disk and by Ctrl-C, and sees that later releases
# name those bundles.
import signal
import subprocess

from inquiries import Inquiry

exhibits = range(1, 201)
inquiry = Inquiry(["Jane told Tom and Mei, but not Raj.\n" for _ in exhibits])


def release(**options):
    """Returns the warnings of bundles that were cut off."""
    stderr = inquiry.run("release", timeout=60, **options).stderr or ""
    return [line for line in stderr.splitlines() if "cut off" in line]


def warnings(*bundles):
    return [
        f"exhibits: warning: the release of bundle {n} was cut off, so see that bundles/000{n} is sent"
        for n in bundles]


def restrict(word):
    inquiry.write("orders.txt", inquiry.read("orders.txt") + f"word: {word}\n")


inquiry.write("titles.txt", "".join(f"exhibit {n}\ntitle: {'Log ' * 2500}\n" for n in exhibits))
inquiry.hide_from_public("word: Raj")
assert release() == []

restrict("Jane")
with open("/dev/full", "w") as full:
    assert release(stdout=full, exit_code=1) == []

# The titles make the report too long for any pipe, so it waits as it would under a pager.
restrict("Tom")
with subprocess.Popen(
        inquiry.command_line("release"), stdout=subprocess.PIPE, stderr=subprocess.DEVNULL,
        preexec_fn=lambda: signal.signal(signal.SIGINT, signal.SIG_DFL)) as paged:
    assert paged.stdout.read(8) == b"Bundle 3"
    paged.send_signal(signal.SIGINT)
    assert paged.wait(timeout=60) != 0

# A warning that can't be written hasn't told anyone.
with open("/dev/full", "w") as full:
    release(stderr=full, exit_code=1)

restrict("Mei")
assert release() == warnings(2, 3)
assert release() == []
