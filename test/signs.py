#!/usr/bin/env python3
# Releases runs of 200,000 raised figures with the built program. Each may be a footnote's mark or
# part of the phrase, so a search that passed over the rest from each one would take hours.
from inquiries import Inquiry

runs = ["¹ " * 200_000, "₁¹" * 100_000, "１ ¹\n™ ¹\n" * 100_000]
inquiry = Inquiry([f"Tally {run} Total\n" for run in runs])
inquiry.hide_from_public("phrase: 1111 111 111")
inquiry.run("release", timeout=60)

for exhibit in range(1, len(runs) + 1):
    sent = inquiry.read(f"bundles/0001/recipient-1/exhibit-{exhibit}.txt")
    assert set(sent.split("\n\n")[1].split()) == {"Tally", "█████", "Total"}
