#!/usr/bin/env python3
"""Runs the built program on 120 boxes woven into a lattice, and 200,000 products."""
import csv
import io
import os
import subprocess

STRIPS = 60
PRODUCTS = 200_000
page = [[" "] * (STRIPS * 14 + 12) for _ in range(STRIPS * 4 + 4)]


def write(row, column, text):
    page[row][column : column + len(text)] = text


def draw(name, top, left, bottom, right):
    for row in range(top, bottom + 1):
        for column in (left, right):
            page[row][column] = "|" if page[row][column] == " " else "+"
    for column in range(left, right + 1):
        for row in (top, bottom):
            page[row][column] = "-" if page[row][column] == " " else "+"
    write(top, left + 2, name)


for strip in range(STRIPS):
    draw(f"H{strip}", strip * 4 + 2, 0, strip * 4 + 4, len(page[0]) - 1)
    draw(f"V{strip}", 0, strip * 14 + 8, len(page) - 1, strip * 14 + 19)
    # The two ends of a horizontal strip disagree, and each crossing has its own instruction.
    write(strip * 4 + 3, 1, "in")
    write(strip * 4 + 3, len(page[0]) - 4, "out")
    for other in range(STRIPS):
        write(strip * 4 + 3, other * 14 + 9, f"bin {strip}/{other}")

with open("drawing.txt", "w") as drawing:
    drawing.writelines("".join(row) + "\n" for row in page)

expected = []
with open("products.csv", "w") as products:
    products.write("sku,traits\n")
    for number in range(PRODUCTS):
        across, down = divmod(number // 4 % STRIPS**2, STRIPS)
        traits, outcome = [
            (f"H{across};V{down}", f"bin {across}/{down}"),
            (f"H{across}", "its regions contradict each other"),
            (f"V{down}", "its region is blank"),
            (f"V{down};V{(down + 1) % STRIPS}", "the drawing has no such region"),
        ][number % 4]
        products.write(f"P{number},{traits}\n")
        expected.append((f"P{number}", outcome))


def boxrules(*arguments):
    run = subprocess.run([os.environ["PROGRAM"], *arguments], capture_output=True, text=True)
    assert run.returncode == 1, run.stderr
    return run


run = boxrules("drawing.txt", "products.csv")
reported = []
for line in run.stdout.splitlines():
    if line.startswith("    P"):
        reported.append((line.split()[0], heading.split(": ")[1]))
    else:
        heading = line

assert sorted(reported) == sorted(expected)
assert run.stdout.endswith("products: 50,000 assigned, 50,000 conflicted, 100,000 uncovered\n")

filled = boxrules("--csv", "drawing.txt", "products.csv").stdout
rows = csv.DictReader(io.StringIO(filled))
assert expected == [
    (row["sku"], row["handling instruction"] or row["handling reason"].split(": ")[1])
    for row in rows
]

with open("filled.csv", "w") as products:
    products.write(filled)
again = boxrules("--csv", "drawing.txt", "filled.csv")
assert again.stdout == filled and again.stderr.endswith("uncovered (0 changed)\n")

# Every product has a different old instruction, so each gets a heading of its own.
with open("products.csv") as products, open("stale.csv", "w") as stale:
    stale.write(next(products).replace("\n", ",handling instruction\n"))
    stale.writelines(f"{line.strip()},old {number}\n" for number, line in enumerate(products))
changes = boxrules("--csv", "drawing.txt", "stale.csv").stderr
assert changes.count('\n  from "old ') == PRODUCTS and changes.endswith("(200,000 changed)\n")

# Every product has two of 5,000 tags, and ignoring them all brings back the first report.
with open("products.csv") as products, open("tagged.csv", "w") as tagged:
    tagged.write(next(products))
    for number, line in enumerate(products):
        tagged.write(f"{line.strip()}; Tag {number % 5000}; TAG {number % 4999}\n")
tags = ";".join(f"tag {number}" for number in range(5000))
assert boxrules("--ignore", tags, "drawing.txt", "tagged.csv").stdout == run.stdout
