#!/usr/bin/env python3
# Withholds an exhibit of 25,000 pages, each of which was tendered again among 1,000 others, along
# with 25,000 copies of one more page. Comparing the pages in pairs would take minutes.
from inquiries import Inquiry

notes = [f"Medical note {number}\n" for number in range(25_000)]
others = [
    "\f".join(f"MEDICAL RECORDS\n\f{note.upper()}\fPublic\n" for note in notes[index::1000])
    for index in range(1000)]
inquiry = Inquiry(["\f".join(notes + ["Medical records\n"])] + others, first_due=2)

inquiry.hide_from_public("withhold: exhibit 1")
assert inquiry.run("release", timeout=60).stderr.count("order 1 also withholds") == 1000
sent = inquiry.sent(bundle=1, recipient=1)
assert "MEDICAL" not in sent and sent.count("Public") == 25_000

inquiry.write("orders.txt", "")
refusal = inquiry.run("release", exit_code=1, timeout=60)
assert refusal.stderr.count("uncovers pages 1-2, 4-5,") == 1000
assert not (inquiry.folder / "bundles/0002").exists()
