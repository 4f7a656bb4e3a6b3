#!/usr/bin/env python3
# Prints charts from Chromium, on upright Letter paper at its default scale, and measures the PDF.
import os
import re
import shutil
import subprocess
import sys
import zlib
from collections import namedtuple
from math import isclose
from pathlib import Path

Box = namedtuple("Box", "left top right bottom")

# The part of a page that can be printed on, and where the whole chart lies on it, in CSS pixels.
Page = namedtuple("Page", "paper chart")


def design(cards, rows):
    holes = "".join(f"{hole} {yarn * cards}\n" for hole, yarn in zip("ABCD", "aabb"))
    motif = f"{'a' * cards}\n" * rows
    return f"color a red\ncolor b navy\n{holes}threading {'S' * cards}\nmotif\n{motif}"


# A page's first rectangle is its clip, and the second is the chart's background. PDF's y grows
# upward, so this flips it.
def page_of(drawing):
    transforms, boxes = [(96 / 72, -96 / 72, 0, 0)], []
    for line in drawing.splitlines():
        *operands, operator = line.split()
        x_scale, y_scale, x_shift, y_shift = transforms[-1]
        if operator == b"q":
            transforms.append(transforms[-1])
        elif operator == b"Q":
            transforms.pop()
        elif operator == b"cm":
            a, _, _, d, x, y = map(float, operands)
            transforms[-1] = x_scale * a, y_scale * d, x_shift + x_scale * x, y_shift + y_scale * y
        elif operator == b"re":
            x, y, width, height = map(float, operands)
            left, top = x_shift + x_scale * x, y_shift + y_scale * y
            boxes.append(Box(left, top, left + x_scale * width, top + y_scale * height))
            if len(boxes) == 2:
                return Page(*boxes)
    sys.exit("a page has no chart on it")


def pages_of(pdf):
    for number in re.findall(rb"/Contents (\d+) 0 R", pdf):
        start = re.search(rb"\n%b 0 obj\n.*?stream\n" % number, pdf, re.DOTALL).end()
        yield page_of(zlib.decompressobj().decompress(pdf[start:]))


def chromium(option, path):
    # Chromium's own sandbox doesn't start for root, or in most containers.
    options = ["--headless", "--no-sandbox", "--allow-file-access-from-files", option]
    command = ["chromium", "--user-data-dir=profile", *options, Path(path).resolve().as_uri()]
    return subprocess.run(command, check=True, capture_output=True, text=True, timeout=120).stdout


def save_chart(text):
    Path("design").write_text(text)
    subprocess.run([os.environ["PROGRAM"], "design", "band"], check=True, capture_output=True)
    size = re.search(r'viewBox="0 0 (\d+) (\d+)"', Path("band/chart.svg").read_text())
    return int(size[1]), int(size[2])


# All of the chart is on paper, in its own shape, and as large as fits, up to its full size.
# Chromium rounds its edges and its pages' to whole pixels.
def check_print(what, text, page_count):
    width, height = save_chart(text)
    chromium("--print-to-pdf=chart.pdf", "band/chart.svg")
    pages = list(pages_of(Path("chart.pdf").read_bytes()))
    printed_height = 0
    for paper, chart in pages:
        scale = (chart.right - chart.left) / width
        lost = (chart.right - paper.right) / (chart.right - chart.left)
        assert chart.right <= paper.right, f"{what}: {lost:.1%} of the chart's width is cut off"
        assert chart.left >= paper.left - 0.1, f"{what}: the chart's left side is cut off"
        assert isclose(scale * width, min(width, paper.right - paper.left), abs_tol=2), what
        assert isclose(chart.bottom - chart.top, scale * height, rel_tol=0.002, abs_tol=1), what
        printed_height += min(chart.bottom, paper.bottom) - max(chart.top, paper.top)

    assert len(pages) == page_count, f"{what}: {len(pages)} pages"
    full_height = chart.bottom - chart.top
    assert isclose(printed_height, full_height, abs_tol=len(pages)), f"{what}: rows are cut off"


def check_screen(text):
    width, height = save_chart(text)
    Path("window.html").write_text("""
        <iframe src="band/chart.svg" width="300" height="300" onload="
          const box = this.contentDocument.documentElement.getBoundingClientRect()
          document.title = `${box.width} by ${box.height}`"></iframe>""")
    shown = re.search("<title>(.*)</title>", chromium("--dump-dom", "window.html"))[1]
    assert shown == f"{width} by {height}", f"on screen, the chart is {shown}"


if not shutil.which("chromium"):
    Path(os.environ["SKIP_FILE"]).write_text("Chromium isn't installed")
    sys.exit()

check_screen(design(60, rows=8))
for cards in [1, 14, 15, 32, 60, 1000]:
    check_print(f"{cards} cards", design(cards, rows=8), page_count=1)

check_print("a long title", f"title {'belt ' * 50}\n{design(1, rows=8)}", page_count=1)
check_print("a long name", f"color c tan {'linen ' * 50}\n{design(1, rows=8)}", page_count=1)
check_print("a long band", design(4, rows=100), page_count=3)
check_print("a long, wide band", design(32, rows=200), page_count=3)
