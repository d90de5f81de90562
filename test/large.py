#!/usr/bin/env python3
# Releases 10,000 pages to 12 recipients with the built program, and then restricts 200 names.
import os
import pathlib
import subprocess

page_counts = [1000] + [10] * 900
names = [f"Witness {number}th" for number in range(100, 300)]
filler = "and the evidence of the foreman was that nobody had checked it\n" * 20
inquiry = pathlib.Path("inquiry")


def release():
    subprocess.run([os.environ["PROGRAM"], "release", inquiry], check=True, stdout=subprocess.DEVNULL)


(inquiry / "exhibits").mkdir(parents=True)
for exhibit, count in enumerate(page_counts, 1):
    broken = [names[(exhibit + page) % len(names)].replace(" ", "\n") for page in range(count)]
    text = "\f".join(f"{filler}{name}\n{filler}" for name in broken)
    (inquiry / f"exhibits/{exhibit}.txt").write_text(text)

(inquiry / "recipients.txt").write_text("".join(
    f"recipient {n}\nname: Party {n}\naudience: {'public' if n % 2 else 'lawyers'}\n"
    for n in range(1, 13)))
(inquiry / "installments.txt").write_text(
    f"installment 1\nto: lawyers, public\nexhibits: 1-{len(page_counts)}\n")
(inquiry / "orders.txt").write_text("")
release()

(inquiry / "orders.txt").write_text("".join(
    f"order {n}\nhide from: public\nphrase: {name}\n" for n, name in enumerate(names, 1)))
release()

parcels = list((inquiry / "bundles/0002").iterdir())
assert {parcel.name for parcel in parcels} == {f"recipient-{n}" for n in range(1, 13, 2)}
for parcel in parcels:
    text = "".join(file.read_text(encoding="utf-8") for file in parcel.iterdir())
    assert "Witness" not in text
    assert text.count("█████\n█████\n") == sum(page_counts)
    assert text.count("from bundle 1 (replaced") == len(page_counts)
