# What the scripts here share: writing an inquiry's folder, and running the built program on it.
import os
import pathlib
import subprocess


class Inquiry:
    """Has these exhibits' texts, numbered from 1, and no orders.

    `audiences` gives each recipient's audience by their number. The exhibits from `first_due` on
    are due to all of them.
    """

    def __init__(self, exhibits, audiences={1: "public"}, first_due=1, name="inquiry"):
        self.folder = pathlib.Path(name)
        (self.folder / "exhibits").mkdir(parents=True)
        for number, text in enumerate(exhibits, 1):
            self.write(f"exhibits/{number}.txt", text)

        self.write("recipients.txt", "".join(
            f"recipient {n}\nname: Party {n}\naudience: {audience}\n"
            for n, audience in audiences.items()))
        to = ", ".join(sorted(set(audiences.values())))
        self.write(
            "installments.txt", f"installment 1\nto: {to}\nexhibits: {first_due}-{len(exhibits)}\n")
        self.write("orders.txt", "")

    def write(self, name, text):
        (self.folder / name).write_text(text, encoding="utf-8")

    def read(self, name):
        return (self.folder / name).read_text(encoding="utf-8")

    def hide_from_public(self, *restrictions):
        """Replaces the orders with one for each of these."""
        self.write("orders.txt", "".join(
            f"order {n}\nhide from: public\n{lines}\n" for n, lines in enumerate(restrictions, 1)))

    def sent(self, bundle, recipient):
        """Returns the text of every file in the recipient's folder."""
        parcel = self.folder / f"bundles/{bundle:04}/recipient-{recipient}"
        return "".join(file.read_text(encoding="utf-8") for file in parcel.iterdir())

    def command_line(self, command, *options):
        return [os.environ["PROGRAM"], command, self.folder, *options]

    def run(self, command, *options, exit_code=0, timeout=None,
            stdout=subprocess.PIPE, stderr=subprocess.PIPE):
        outcome = subprocess.run(
            self.command_line(command, *options),
            stdout=stdout, stderr=stderr, encoding="utf-8", timeout=timeout)
        assert outcome.returncode == exit_code, (outcome.returncode, outcome.stderr)
        return outcome
