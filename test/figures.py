#!/usr/bin/env python3
# Releases a column of 200,000 figures with the built program. Each may be a line number or part of
# the phrase, so a search that tried the combinations one by one would never end.
import os
import pathlib
import subprocess

inquiry = pathlib.Path("inquiry")
(inquiry / "exhibits").mkdir(parents=True)
(inquiry / "exhibits/1.txt").write_text("Tally\n" + "\f".join(["1\n" * 50] * 4000) + "Total\n")
(inquiry / "recipients.txt").write_text("recipient 1\nname: Website\naudience: public\n")
(inquiry / "installments.txt").write_text("installment 1\nto: public\nexhibits: 1\n")
(inquiry / "orders.txt").write_text("order 1\nhide from: public\nphrase: 1111 111 111\n")
subprocess.run(
    [os.environ["PROGRAM"], "release", inquiry], check=True, stdout=subprocess.DEVNULL, timeout=60)

lines = (inquiry / "bundles/0001/recipient-1/exhibit-1.txt").read_text(encoding="utf-8").splitlines()
assert lines.count("█████") == 200_000
assert "Tally" in lines and "Total" in lines
