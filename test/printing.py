#!/usr/bin/env python3
# Prints rounds with a real browser, and counts the sheets of paper. A page that spilled over, or
# left a blank one behind it, would add to the count.
import os
import re
import shutil
import subprocess
from pathlib import Path

browser = shutil.which("chromium") or shutil.which("google-chrome")
if not browser:
    Path(os.environ["SKIP_FILE"]).write_text("there's no Chromium to print with")
    raise SystemExit


def paper_sizes(html):
    Path("round.html").write_bytes(html)
    Path("round.pdf").unlink(missing_ok=True)
    options = ["--headless", "--user-data-dir=profile", "--disable-background-networking"]
    if os.geteuid() == 0:
        options.append("--no-sandbox")  # Chromium won't start as root otherwise.
    command = [browser, *options, "--print-to-pdf=round.pdf", "round.html"]
    subprocess.run(command, check=True, capture_output=True, timeout=120)
    return re.findall(rb"/MediaBox \[0 0 (\S+) (\S+)\]", Path("round.pdf").read_bytes())


for request, problems, margin in [
    ("easy:10,medium:10,hard:10", 30, b"0"),
    ("easy:10,medium:10,hard:10 --swap 20:18446744073709551615", 30, b"0"),
    ("hard:1", 1, b"0"),
    # Some browsers and printers add margins of their own.
    ("easy:1,hard:2", 3, b"1in 0.25in"),
]:
    for page, count in [("sheet", problems), ("key", 1 + problems)]:
        options = ["--round", *request.split(), "--seed", "999999", "--print", page]
        html = subprocess.check_output([os.environ["PROGRAM"], *options])
        assert html.count(b"size: letter; margin: 0") == 1
        sizes = paper_sizes(html.replace(b"letter; margin: 0", b"letter; margin: " + margin))
        assert sizes == [(b"612", b"792")] * count, (options, sizes)
