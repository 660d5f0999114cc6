# Reviews

## 2027-01-08, at 552cf58

### What I tried
- About 30,000 random drawings of up to five crossing boxes, with `+` and `-` in names and text,
  against a flood fill. None was misread. 8% were refused, most for a name on a crossing.
- 20,000 random lists with `--csv` and `--ignore`, with every separator, quotes, inch marks and old
  handling. All were right, and gave the same bytes a second time. Damaged copies caused no panic.
- By hand: notes around an inner box, wrapped lines, comments beside boxes, odd tags, files doubled,
  cut short, linked or piped back in, and a full disk.
- A million rows, 16,000 columns, and 3,000 boxes. Each took under 7 s.

### Bugs, worst first

**1. Two notes on either side of a box are shuffled together.** It happens when one of them has a
line just below the box, or just above it.

```
+-- Fragile ------------------------+
| Do not  +-- Imported --+  Always  |
| stack   | Inspect      |  keep    |
| or      +--------------+  upright |
| freeze                            |
+-----------------------------------+
```

- Right: `Do not stack or freeze; Always keep upright`, or a refusal with a place. Without the word
  `freeze`, the two notes do come out apart. README.md's limit only covers notes that are less than
  three columns apart. NOTES.md says that words with an outline between them have no gap, but not
  that they're read across it.
- Seen: `Mug,Fragile` is assigned `Do not Always stack keep or upright freeze`, with exit code 0.

**2. A box that's set aside with `# ` stays in force, if it's inside another or to its right.**

```
+-- Fragile ----------------+
| Bubble wrap               |
|                           |
|   # +-- Sale ----+        |
|   # | Send as is |        |
|   # +------------+        |
+---------------------------+
```

```
+-- Fragile --+   # +-- Sale ----+
| Bubble wrap |   # | Send as is |
+-------------+   # +------------+
```

- Right: there's no Sale box, or the drawing is refused. README.md says "To set a box aside, put
  `# ` before each of its lines", and a `#` in the margin would hide Fragile's lines too. The rules
  that `#` is text in a box, and that a comment ends at the next box, go against that promise here.
- Seen: with the first drawing and `--ignore Sale`, `Vase,Fragile;Sale` is assigned `Send as is`,
  and `Mug,Fragile` gets `Bubble wrap; # # #`. With the second, `Towel,Sale` is assigned
  `Send as is`. Both exit with 0.

**3. A line break where there's no blank makes a false contradiction.**

```
+-- Big ----------+  +-- Big ------+
| Two-person lift |  | Two-        |
|                 |  | person lift |
+-----------------+  +-------------+
```

- Right: `Sofa,Big` is assigned `Two-person lift`. README.md says that line breaks within a
  paragraph don't count as differences.
- Seen: `"Two-person lift"` contradicts `"Two- person lift"`, the sofa is conflicted, and the exit
  code is 1. Chinese does the same: `用气泡膜包装` contradicts `用气泡` over `膜包装`.

### For the owner to decide
These follow README.md or NOTES.md, but could hurt. Each exits with 0. Some were settled in earlier
tickets, and are here to show what they cost.
- **An open quote swallows a product.** The rows `"Big mug,Fragile` and `Plate 12",Imported` become
  one imported product. Ditto marks do it too: under `name,size,traits`, the rows `Mug,",Fragile`
  and `Towel,",` become one mug that gets `Ship as usual`.
- **A yes-or-no column with no box has no effect.** Bleach with `yes` under Hazmat gets
  `Ship as usual`. If that column is the first, and one cell is `n/a`, it isn't even named as ignored.
- **A comment to the left of a box can hide it all,** as a three-line title does beside a three-line
  Hazmat box. With yes-or-no columns, its products then get the instruction from outside the boxes.
- **A repeated step is dropped.** The paragraphs `Wrap`, `Box` and `Wrap` give `Wrap; Box`.
- **A box drawn with `x` is an instruction.** Products get `xxxxxxxxxx x Hazmat x xxxxxxxxxx`.
- **An instruction such as `-18 C` is written as it is,** and a spreadsheet may take it for a formula.
- **`--ignore Fragile` does nothing if Fragile is a box,** and doesn't say so. It's the safe choice,
  but the ticket makes no such exception. This is the open question in NOTES.md.
- **`--csv` doesn't exit with 3 if standard error can't be written,** though the changed products
  are listed only there.
