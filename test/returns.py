#!/usr/bin/env python3
# Recalls 10,000 pages from each of 12 recipients with the built program, records 60,000 returns of
# one page each, and sends reminders of the rest.
import json

from inquiries import Inquiry

page_counts = [5000] + [10] * 500
recipients = range(1, 13)
inquiry = Inquiry(
    ["Jane Citizen was on the wharf.\n\f" * count for count in page_counts],
    {n: "public" for n in reversed(recipients)})
inquiry.run("release")
inquiry.hide_from_public("phrase: Jane Citizen")
inquiry.run("release")

# A release is always for today, so the notices are moved into the past.
register = json.loads(inquiry.read("register.json"))
for bundle in register["bundles"]:
    bundle["date"] = "2020-02-01"
for delivery in register["bundles"][1]["deliveries"]:
    delivery["due"] = "2020-02-08"
inquiry.write("register.json", json.dumps(register))

odd_pages = [
    (n, exhibit, page)
    for n in recipients
    for exhibit, count in enumerate(page_counts, 1)
    for page in range(1, count, 2)]
inquiry.write("returns.txt", "".join(
    f"return {at}\nrecipient: {n}\nnotice: 2\ndate: 2020-02-03\nonly: exhibit {exhibit} page {page}\n"
    for at, (n, exhibit, page) in enumerate(odd_pages, 1)))

assert inquiry.run("release", "--remind").stderr == "".join(
    f"exhibits: warning: recipient {n} is overdue on notice 2\n" for n in recipients)

even_pages = [
    (exhibit, f"pages {', '.join(map(str, range(2, count + 1, 2)))} from bundle 1")
    for exhibit, count in enumerate(page_counts, 1)]
reminded = "".join(f"  Exhibit {exhibit}, {pages}\n" for exhibit, pages in even_pages)
for n in recipients:
    reminder = inquiry.read(f"bundles/0003/recipient-{n}/reminder.txt")
    assert reminder.endswith(f"\nNotice 2, due 2020-02-08\n{reminded}")

listed = "".join(f"      exhibit {exhibit}: {pages} (overdue)\n" for exhibit, pages in even_pages)
report = inquiry.run("outstanding", "--date", "9999-12-31").stdout
assert report == "Outstanding on 9999-12-31\n" + "".join(
    f"  recipient {n}: Party {n} (public)\n    notice 2, due 2020-02-08\n{listed}" for n in recipients)
