#!/usr/bin/env python3
# Releases a column of 200,000 figures with the built program. Each may be a line number or part of
# the phrase, so a search that tried the combinations one by one would never end.
from inquiries import Inquiry

inquiry = Inquiry(["Tally\n" + "\f".join(["1\n" * 50] * 4000) + "Total\n"])
inquiry.hide_from_public("phrase: 1111 111 111")
inquiry.run("release", timeout=60)

lines = inquiry.read("bundles/0001/recipient-1/exhibit-1.txt").splitlines()
assert lines.count("█████") == 200_000
assert "Tally" in lines and "Total" in lines
