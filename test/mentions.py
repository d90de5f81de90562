#!/usr/bin/env python3
# Makes a second order about a call log that has a restricted number on each of 200,000 lines. It
# has to take seconds, however the lines are divided among pages and exhibits.
import os
import pathlib
import subprocess

line_count = 200_000
line = "10:30,0491 570 156,Manly\n"
order = "order 1\nhide from: public\nphrase: 0491 570 156\n"


def release_twice(name, page_count, exhibit_count):
    inquiry = pathlib.Path(name)
    (inquiry / "exhibits").mkdir(parents=True)
    page = line * (line_count // page_count) + "Checked by Tom\n"
    text = "\f".join([page] * (page_count // exhibit_count))
    for exhibit in range(1, exhibit_count + 1):
        (inquiry / f"exhibits/{exhibit}.txt").write_text(text)

    (inquiry / "recipients.txt").write_text("".join(
        f"recipient {n}\nname: Party {n}\naudience: public\n" for n in range(1, 4)))
    (inquiry / "installments.txt").write_text(
        f"installment 1\nto: public\nexhibits: 1-{exhibit_count}\n")
    for orders in [order, order + "word: Tom\n"]:
        (inquiry / "orders.txt").write_text(orders)
        subprocess.run([os.environ["PROGRAM"], "release", inquiry],
                       check=True, stdout=subprocess.DEVNULL, timeout=30)

    parcel = inquiry / "bundles/0002/recipient-3"
    sent = "".join(file.read_text(encoding="utf-8") for file in parcel.iterdir())
    assert sent.count("10:30,█████,Manly\n") == line_count
    assert sent.count("Checked by █████\n") == page_count
    assert sent.count("from bundle 1 (replaced") == exhibit_count


release_twice("one-page", page_count=1, exhibit_count=1)
release_twice("many-pages", page_count=50_000, exhibit_count=1)
release_twice("many-exhibits", page_count=5000, exhibit_count=1000)
