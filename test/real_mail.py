#!/usr/bin/env python3
# Runs the built program on mailboxes that Python's own mail library wrote.
import mailbox
import os
import random
import subprocess
from datetime import datetime, timedelta, timezone
from email.message import EmailMessage
from email.utils import format_datetime
from pathlib import Path

rng = random.Random(1)


def message(subject, hours, attached=(), pasted=()):
    zone = timezone(timedelta(hours=rng.randint(-11, 12)))
    sent = datetime(2027, 1, 1, tzinfo=timezone.utc) + timedelta(hours=hours)
    mail = EmailMessage()
    mail["From"] = "Zoë <zoe@example.com>"
    mail["Subject"] = subject
    mail["Date"] = format_datetime(sent.astimezone(zone))
    mail.set_content("Hello.\nFrom now on, use these.\n")
    mail.add_alternative("<p>Hello.</p>", subtype="html")
    for number, art in enumerate(pasted):
        mail.get_payload()[1].add_related(art, "image", "png", cid=f"<{number}@example.com>")
    for name, art in attached:
        mail.add_attachment(art, "image", "tiff", filename=name)
    return mail


def run(name, messages, page_count, decisions=None, options=()):
    box = mailbox.mbox(f"{name}.mbox")
    for mail in messages:
        box.add(mail)
    box.close()
    command = [os.environ["PROGRAM"], f"{name}.mbox", "--pages", str(page_count), "--out", name]
    command += options
    if decisions is not None:
        Path(f"{name}.txt").write_text("\n".join(decisions), encoding="utf-8-sig", newline="\r\n")
        command += ["--decisions", f"{name}.txt"]
    done = subprocess.run(command, capture_output=True, text=True)
    assert done.stderr == "", done.stderr
    return done, {path.name: path.read_bytes() for path in Path(name).iterdir()}


done, files = run("small", [
    message("p5 rev", 3, attached=[("finál.tif", b"5 new")], pasted=[b"5 preview"]),
    message("pages 4–6 revised", 2, pasted=[b"4", b"5", b"6"]),
    message("pp. 4, 9", 1, attached=[("p9.tif", b"9"), ("p4.tif", b"4 old")]),
], 10)
assert files == {
    "page-04.png": b"4", "page-05.tif": b"5 new", "page-06.png": b"6", "page-09.tif": b"9",
}, files
assert done.returncode == 1
assert done.stdout.endswith(
    "Wrote 4 of 10 pages.\nNever received: 1-3, 7-8, 10\n"
    'Check page 4: "pages 4–6 revised" (Zoë <zoe@example.com>, 2027-01-01 02:00 UTC)'
    " has an inline image that replaced an attached file.\n"
), done.stdout

# A graphic novel with 2,000 revisions in no order, and one page of 20 MB.
revisions = [(hour, hour % 200 + 1, rng.randbytes(10_000)) for hour in range(2000)]
revisions.append((2000, 7, rng.randbytes(20_000_000)))
expected = {f"page-{page:03}.tif": art for _, page, art in revisions}
rng.shuffle(revisions)
done, files = run("large", (
    message(f"p{page} rev", hour, attached=[("art.tif", art)]) for hour, page, art in revisions
), 200)
assert files == expected
assert done.returncode == 0 and done.stdout.endswith("Wrote 200 of 200 pages.\n"), done.stdout

# The same novel with its names kept. Every file is art.tif, so only page 1 can have that name.
done, files = run("clashing", (
    message(f"p{page} rev", hour, attached=[("art.tif", art)]) for hour, page, art in revisions
), 200, options=["--keep-names"])
expected["art.tif"] = expected.pop("page-001.tif")
assert files == expected
assert done.returncode == 0 and done.stdout.startswith("Page 1: art.tif  attached art.tif in ")

# A real disk takes a name of 255 bytes, and no more.
longest = "é" * 125 + "a.tif"
done, files = run("kept", [
    message("p1", 1, attached=[("Café Finál.TIF", b"1")]),
    message("pp. 2-3", 2, attached=[("NJ_02-03.tif", b"2-3")]),
    message("p4", 3, attached=[(longest, b"4")]),
    message("p5", 4, attached=[("a" + longest, b"5")]),
    message("p6", 5, pasted=[b"6"]),
], 6, options=["--keep-names"])
assert files == {
    "Café Finál.TIF": b"1", "NJ_02-03.tif": b"2-3", longest: b"4", "page-05.tif": b"5",
    "page-06.png": b"6",
}, files
assert done.returncode == 0 and done.stdout.endswith("Wrote 6 of 6 pages.\n"), done.stdout

# A wrong line stops the run before the folder is made.
Path("wrong.txt").write_text("# Issue 4\nforget it\n")
done = subprocess.run(
    [os.environ["PROGRAM"], "small.mbox", "-p", "10", "-o", "wrong", "--decisions", "wrong.txt"],
    capture_output=True, text=True)
assert done.returncode == 2 and done.stdout == "" and "line 2 " in done.stderr, done
assert not Path("wrong").exists()

# So does a second file of decisions.
Path("empty.txt").write_text("")
done = subprocess.run(
    [os.environ["PROGRAM"], "small.mbox", "-p", "10", "-o", "twice"] + ["--decisions=empty.txt"] * 2,
    capture_output=True, text=True)
assert done.returncode == 2 and done.stdout == "" and "--decisions" in done.stderr, done
assert not Path("twice").exists()

# The novel's export stops just before its last closing boundary.
whole = Path("large.mbox").read_bytes()
Path("cut.mbox").write_bytes(whole[:whole.rindex(b"\n--") + 1])
done = subprocess.run(
    [os.environ["PROGRAM"], "cut.mbox", "-p", "200", "-o", "cut"], capture_output=True, text=True)
assert done.returncode == 1 and len(list(Path("cut").iterdir())) == 200
assert done.stdout.endswith("\nCheck: the mailbox was cut off, so later mail may be missing.\n")

# 1,000 Check lines, each settled by decisions that are pasted from the report.
vague = [
    message("new art", hour, attached=[("art.tif", b"%d" % hour), ("réf 2.tif", b"reference")])
    for hour in range(1000)
]
done, files = run("vague", vague, 200)
sources = [line[line.index('"'):line.rindex(")") + 1] for line in done.stdout.splitlines()[2:]]
assert files == {} and len(sources) == 1000
decisions = [f"page {hour % 200 + 1}: {source}" for hour, source in enumerate(sources[:600])]
decisions += [f"drop réf 2.tif in {source}" for source in sources[:600]]
decisions += [f"skip {source}" for source in sources[600:700]]
decisions += [f"checked {source}" for source in sources[700:]]
rng.shuffle(decisions)
done, files = run("decided", vague, 200, decisions)
assert files == {f"page-{hour - 399:03}.tif": b"%d" % hour for hour in range(400, 600)}
assert done.returncode == 0
assert done.stdout.endswith("Skipped 100 messages.\nHid 300 Check lines.\n"), done.stdout
