#!/usr/bin/env python3
# Releases runs of 200,000 raised figures with the built program. Each may be a footnote's mark or
# part of the phrase, so a search that passed over the rest from each one would take hours.
import os
import pathlib
import subprocess

runs = ["¹ " * 200_000, "₁¹" * 100_000, "１ ¹\n™ ¹\n" * 100_000]
inquiry = pathlib.Path("inquiry")
(inquiry / "exhibits").mkdir(parents=True)
for exhibit, run in enumerate(runs, 1):
    (inquiry / f"exhibits/{exhibit}.txt").write_text(f"Tally {run} Total\n", encoding="utf-8")

(inquiry / "recipients.txt").write_text("recipient 1\nname: Website\naudience: public\n")
(inquiry / "installments.txt").write_text(f"installment 1\nto: public\nexhibits: 1-{len(runs)}\n")
(inquiry / "orders.txt").write_text("order 1\nhide from: public\nphrase: 1111 111 111\n")
subprocess.run(
    [os.environ["PROGRAM"], "release", inquiry], check=True, stdout=subprocess.DEVNULL, timeout=60)

for exhibit in range(1, len(runs) + 1):
    sent = (inquiry / f"bundles/0001/recipient-1/exhibit-{exhibit}.txt").read_text(encoding="utf-8")
    assert set(sent.split("\n\n")[1].split()) == {"Tally", "█████", "Total"}
