#!/usr/bin/env python3
# Makes a second order about a call log that has a restricted number on each of 200,000 lines. It
# has to take seconds, however the lines are divided among pages and exhibits.
from inquiries import Inquiry

line_count = 200_000
line = "10:30,0491 570 156,Manly\n"
phrase = "phrase: 0491 570 156"


def release_twice(name, page_count, exhibit_count):
    page = line * (line_count // page_count) + "Checked by Tom\n"
    text = "\f".join([page] * (page_count // exhibit_count))
    inquiry = Inquiry([text] * exhibit_count, {n: "public" for n in range(1, 4)}, name=name)
    for restrictions in [phrase, f"{phrase}\nword: Tom"]:
        inquiry.hide_from_public(restrictions)
        inquiry.run("release", timeout=30)

    sent = inquiry.sent(bundle=2, recipient=3)
    assert sent.count("10:30,█████,Manly\n") == line_count
    assert sent.count("Checked by █████\n") == page_count
    assert sent.count("from bundle 1 (replaced") == exhibit_count


release_twice("one-page", page_count=1, exhibit_count=1)
release_twice("many-pages", page_count=50_000, exhibit_count=1)
release_twice("many-exhibits", page_count=5000, exhibit_count=1000)
