#!/usr/bin/env python3
# Recalls 10,000 pages from each of 12 recipients with the built program, records 60,000 returns of
# one page each, and sends reminders of the rest.
import json
import os
import pathlib
import subprocess

page_counts = [5000] + [10] * 500
recipients = range(1, 13)
inquiry = pathlib.Path("inquiry")


def run(command, *options):
    return subprocess.run(
        [os.environ["PROGRAM"], command, inquiry, *options],
        check=True, capture_output=True, text=True)


(inquiry / "exhibits").mkdir(parents=True)
for exhibit, count in enumerate(page_counts, 1):
    (inquiry / f"exhibits/{exhibit}.txt").write_text("Jane Citizen was on the wharf.\n\f" * count)

(inquiry / "recipients.txt").write_text("".join(
    f"recipient {n}\nname: Party {n}\naudience: public\n" for n in reversed(recipients)))
(inquiry / "installments.txt").write_text(
    f"installment 1\nto: public\nexhibits: 1-{len(page_counts)}\n")
for orders in ["", "order 1\nhide from: public\nphrase: Jane Citizen\n"]:
    (inquiry / "orders.txt").write_text(orders)
    run("release")

# A release is always for today, so the notices are moved into the past.
register = json.loads((inquiry / "register.json").read_text())
for bundle in register["bundles"]:
    bundle["date"] = "2020-02-01"
for delivery in register["bundles"][1]["deliveries"]:
    delivery["due"] = "2020-02-08"
(inquiry / "register.json").write_text(json.dumps(register))

odd_pages = [
    (n, exhibit, page)
    for n in recipients
    for exhibit, count in enumerate(page_counts, 1)
    for page in range(1, count, 2)]
(inquiry / "returns.txt").write_text("".join(
    f"return {at}\nrecipient: {n}\nnotice: 2\ndate: 2020-02-03\nonly: exhibit {exhibit} page {page}\n"
    for at, (n, exhibit, page) in enumerate(odd_pages, 1)))

assert run("release", "--remind").stderr == "".join(
    f"exhibits: warning: recipient {n} is overdue on notice 2\n" for n in recipients)

even_pages = [
    (exhibit, f"pages {', '.join(map(str, range(2, count + 1, 2)))} from bundle 1")
    for exhibit, count in enumerate(page_counts, 1)]
reminded = "".join(f"  Exhibit {exhibit}, {pages}\n" for exhibit, pages in even_pages)
for n in recipients:
    reminder = (inquiry / f"bundles/0003/recipient-{n}/reminder.txt").read_text()
    assert reminder.endswith(f"\nNotice 2, due 2020-02-08\n{reminded}")

listed = "".join(f"      exhibit {exhibit}: {pages} (overdue)\n" for exhibit, pages in even_pages)
assert run("outstanding", "--date", "9999-12-31").stdout == "Outstanding on 9999-12-31\n" + "".join(
    f"  recipient {n}: Party {n} (public)\n    notice 2, due 2020-02-08\n{listed}" for n in recipients)
