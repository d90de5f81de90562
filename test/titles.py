#!/usr/bin/env python3
# Releases 2,000 titled exhibits to 12 recipients with the built program. Each title has one of 200
# names that are hidden from the public.
from inquiries import Inquiry

exhibits = range(1, 2001)
names = [f"Witness {number}th" for number in range(100, 300)]
audiences = {n: "public" if n % 2 else "lawyers" for n in range(1, 13)}


def title(exhibit, audience="lawyers"):
    name = "█████" if audience == "public" else names[exhibit % len(names)]
    return f"Statement of {name}, with annexure {exhibit}"


inquiry = Inquiry([f"{title(exhibit)}\n" for exhibit in exhibits], audiences)
inquiry.write("titles.txt", "".join(
    f"exhibit {exhibit}\ntitle: {title(exhibit)}\n" for exhibit in reversed(exhibits)))
inquiry.hide_from_public(*(f"phrase: {name}" for name in names))

report = inquiry.run("release").stdout
assert [line for line in report.splitlines() if ": titled " in line] == [
    f"    exhibit {exhibit}: titled {title(exhibit, audience)}"
    for audience in audiences.values()
    for exhibit in exhibits]

for n, audience in audiences.items():
    cover = inquiry.read(f"bundles/0001/recipient-{n}/cover.txt")
    assert cover.endswith("page 1\n\nTitles:\n" + "".join(
        f"  Exhibit {exhibit}: {title(exhibit, audience)}\n" for exhibit in exhibits))
