#!/usr/bin/env python3
# Releases 2,000 titled exhibits to 12 recipients with the built program. Each title has one of 200
# names that are hidden from the public.
import os
import pathlib
import subprocess

exhibits = range(1, 2001)
names = [f"Witness {number}th" for number in range(100, 300)]
audiences = {n: "public" if n % 2 else "lawyers" for n in range(1, 13)}
inquiry = pathlib.Path("inquiry")


def title(exhibit, audience="lawyers"):
    name = "█████" if audience == "public" else names[exhibit % len(names)]
    return f"Statement of {name}, with annexure {exhibit}"


(inquiry / "exhibits").mkdir(parents=True)
for exhibit in exhibits:
    (inquiry / f"exhibits/{exhibit}.txt").write_text(f"{title(exhibit)}\n")

(inquiry / "titles.txt").write_text("".join(
    f"exhibit {exhibit}\ntitle: {title(exhibit)}\n" for exhibit in reversed(exhibits)))
(inquiry / "recipients.txt").write_text("".join(
    f"recipient {n}\nname: Party {n}\naudience: {audience}\n" for n, audience in audiences.items()))
(inquiry / "installments.txt").write_text(
    f"installment 1\nto: lawyers, public\nexhibits: 1-{len(exhibits)}\n")
(inquiry / "orders.txt").write_text("".join(
    f"order {n}\nhide from: public\nphrase: {name}\n" for n, name in enumerate(names, 1)))

report = subprocess.run(
    [os.environ["PROGRAM"], "release", inquiry],
    check=True, capture_output=True, encoding="utf-8").stdout
assert [line for line in report.splitlines() if ": titled " in line] == [
    f"    exhibit {exhibit}: titled {title(exhibit, audience)}"
    for audience in audiences.values()
    for exhibit in exhibits]

for n, audience in audiences.items():
    cover = (inquiry / f"bundles/0001/recipient-{n}/cover.txt").read_text(encoding="utf-8")
    assert cover.endswith("page 1\n\nTitles:\n" + "".join(
        f"  Exhibit {exhibit}: {title(exhibit, audience)}\n" for exhibit in exhibits))
