#!/usr/bin/env python3
# Cuts off the built program's report by a full disk and by Ctrl-C, and sees that later releases
# name those bundles.
import os
import pathlib
import signal
import subprocess

exhibits = range(1, 201)
inquiry = pathlib.Path("inquiry")
command = [os.environ["PROGRAM"], "release", inquiry]


def release(stdout=subprocess.DEVNULL, stderr=subprocess.PIPE):
    run = subprocess.run(command, stdout=stdout, stderr=stderr, encoding="utf-8", timeout=60)
    return run.returncode, [line for line in (run.stderr or "").splitlines() if "cut off" in line]


def warnings(*bundles):
    return [
        f"exhibits: warning: the release of bundle {n} was cut off, so see that bundles/000{n} is sent"
        for n in bundles]


def restrict(word):
    with open(inquiry / "orders.txt", "a") as orders:
        orders.write(f"word: {word}\n")


(inquiry / "exhibits").mkdir(parents=True)
for exhibit in exhibits:
    (inquiry / f"exhibits/{exhibit}.txt").write_text("Jane told Tom and Mei, but not Raj.\n")

(inquiry / "titles.txt").write_text("".join(f"exhibit {n}\ntitle: {'Log ' * 2500}\n" for n in exhibits))
(inquiry / "recipients.txt").write_text("recipient 1\nname: Website\naudience: public\n")
(inquiry / "installments.txt").write_text(f"installment 1\nto: public\nexhibits: 1-{len(exhibits)}\n")
(inquiry / "orders.txt").write_text("order 1\nhide from: public\nword: Raj\n")
assert release() == (0, [])

restrict("Jane")
with open("/dev/full", "w") as full:
    assert release(stdout=full) == (1, [])

# The titles make the report too long for any pipe, so it waits as it would under a pager.
restrict("Tom")
with subprocess.Popen(
        command, stdout=subprocess.PIPE, stderr=subprocess.DEVNULL,
        preexec_fn=lambda: signal.signal(signal.SIGINT, signal.SIG_DFL)) as paged:
    assert paged.stdout.read(8) == b"Bundle 3"
    paged.send_signal(signal.SIGINT)
    assert paged.wait(timeout=60) != 0

# A warning that can't be written hasn't told anyone.
with open("/dev/full", "w") as full:
    assert release(stderr=full) == (1, [])

restrict("Mei")
assert release() == (0, warnings(2, 3))
assert release() == (0, [])
