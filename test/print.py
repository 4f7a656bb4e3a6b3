#!/usr/bin/env python3
# Prints charts from Chromium, on upright Letter paper at its default scale, and measures the PDF.
import os
import re
import shutil
import subprocess
import sys
import zlib
from collections import namedtuple
from pathlib import Path

Box = namedtuple("Box", "left top right bottom")

# The part of a page that can be printed on, and where the whole chart lies on it, in CSS pixels.
Page = namedtuple("Page", "paper chart")
Printout = namedtuple("Printout", "width height pages")


def design(cards, rows):
    holes = "".join(f"{hole} {yarn * cards}\n" for hole, yarn in zip("ABCD", "aabb"))
    motif = f"{'a' * cards}\n" * rows
    return f"color a red\ncolor b navy\n{holes}threading {'S' * cards}\nmotif\n{motif}"


# A page's first rectangle is its clip, and the second is the chart's background. PDF's y grows
# upward, so this flips it.
def page_of(drawing):
    transforms, boxes = [(96 / 72, -96 / 72, 0, 0)], []
    for line in drawing.splitlines():
        *operands, operator = line.split()
        x_scale, y_scale, x_shift, y_shift = transforms[-1]
        if operator == b"q":
            transforms.append(transforms[-1])
        elif operator == b"Q":
            transforms.pop()
        elif operator == b"cm":
            a, _, _, d, x, y = map(float, operands)
            transforms[-1] = x_scale * a, y_scale * d, x_shift + x_scale * x, y_shift + y_scale * y
        elif operator == b"re":
            x, y, width, height = map(float, operands)
            left, top = x_shift + x_scale * x, y_shift + y_scale * y
            boxes.append(Box(left, top, left + x_scale * width, top + y_scale * height))
            if len(boxes) == 2:
                return Page(*boxes)
    sys.exit("a page has no chart on it")


def pages_of(pdf):
    for number in re.findall(rb"/Contents (\d+) 0 R", pdf):
        start = re.search(rb"\n%b 0 obj\n.*?stream\n" % number, pdf, re.DOTALL).end()
        yield page_of(zlib.decompressobj().decompress(pdf[start:]))


def print_chart(text):
    Path("design").write_text(text)
    subprocess.run([os.environ["PROGRAM"], "design", "band"], check=True, capture_output=True)
    chart, pdf = Path("band/chart.svg").resolve(), Path("chart.pdf")
    pdf.unlink(missing_ok=True)

    # Chromium's own sandbox doesn't start for root, or in most containers.
    options = ["--headless", "--no-sandbox", "--user-data-dir=profile", f"--print-to-pdf={pdf}"]
    subprocess.run(["chromium", *options, chart.as_uri()], check=True, capture_output=True, timeout=120)
    width, height = re.search(r'viewBox="0 0 (\d+) (\d+)"', chart.read_text()).groups()
    return Printout(int(width), int(height), list(pages_of(pdf.read_bytes())))


def check_fits(what, printout):
    for paper, chart in printout.pages:
        lost = (chart.right - paper.right) / (chart.right - chart.left)
        assert chart.right <= paper.right, f"{what}: {lost:.1%} of the chart's width is cut off"


if not shutil.which("chromium"):
    Path(os.environ["SKIP_FILE"]).write_text("Chromium isn't installed")
    sys.exit()

for cards in [32, 60]:
    check_fits(f"{cards} cards", print_chart(design(cards, rows=8)))
