#!/usr/bin/env python3
# Withholds an exhibit of 25,000 pages, each of which was tendered again among 1,000 others, along
# with 25,000 copies of one more page. Comparing the pages in pairs would take minutes.
import os
import pathlib
import subprocess

inquiry = pathlib.Path("inquiry")
(inquiry / "exhibits").mkdir(parents=True)
notes = [f"Medical note {number}\n" for number in range(25_000)]
(inquiry / "exhibits/1.txt").write_text("\f".join(notes + ["Medical records\n"]))
for index in range(1000):
    pages = [f"MEDICAL RECORDS\n\f{note.upper()}\fPublic\n" for note in notes[index::1000]]
    (inquiry / f"exhibits/{index + 2}.txt").write_text("\f".join(pages))

(inquiry / "recipients.txt").write_text("recipient 1\nname: Website\naudience: public\n")
(inquiry / "installments.txt").write_text("installment 1\nto: public\nexhibits: 2-1001\n")
(inquiry / "orders.txt").write_text("order 1\nhide from: public\nwithhold: exhibit 1\n")


def release():
    return subprocess.run(
        [os.environ["PROGRAM"], "release", inquiry], capture_output=True, text=True, timeout=60)


first = release()
assert first.returncode == 0 and first.stderr.count("order 1 also withholds") == 1000
parcel = inquiry / "bundles/0001/recipient-1"
sent = "".join(file.read_text(encoding="utf-8") for file in parcel.iterdir())
assert "MEDICAL" not in sent and sent.count("Public") == 25_000

(inquiry / "orders.txt").write_text("")
second = release()
assert second.returncode == 1 and second.stderr.count("uncovers pages 1-2, 4-5,") == 1000
assert not (inquiry / "bundles/0002").exists()
