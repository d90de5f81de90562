#!/usr/bin/env python3
# Releases 10,000 pages to 12 recipients with the built program, and then restricts 200 names.
from inquiries import Inquiry

page_counts = [1000] + [10] * 900
names = [f"Witness {number}th" for number in range(100, 300)]
filler = "and the evidence of the foreman was that nobody had checked it\n" * 20


def text_of(exhibit, page_count):
    broken = [names[(exhibit + page) % len(names)].replace(" ", "\n") for page in range(page_count)]
    return "\f".join(f"{filler}{name}\n{filler}" for name in broken)


inquiry = Inquiry(
    [text_of(exhibit, count) for exhibit, count in enumerate(page_counts, 1)],
    {n: "public" if n % 2 else "lawyers" for n in range(1, 13)})
inquiry.run("release")
inquiry.hide_from_public(*(f"phrase: {name}" for name in names))
inquiry.run("release")

public = range(1, 13, 2)
parcels = (inquiry.folder / "bundles/0002").iterdir()
assert {parcel.name for parcel in parcels} == {f"recipient-{n}" for n in public}
for n in public:
    text = inquiry.sent(bundle=2, recipient=n)
    assert "Witness" not in text
    assert text.count("█████\n█████\n") == sum(page_counts)
    assert text.count("from bundle 1 (replaced") == len(page_counts)
