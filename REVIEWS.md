# Reviews

## 2027-01-08, at 552cf58

### What I tried
- About 30,000 random drawings of up to five crossing boxes, with `+` and `-` in names and text,
  against a flood fill. None was misread. 8% were refused, most for a name on a crossing.
- 20,000 random lists with `--csv` and `--ignore`, with every separator, quotes, inch marks and old
  handling. All were right, and gave the same bytes a second time. Damaged copies caused no panic.
- By hand: notes around an inner box, wrapped lines, comments beside boxes, odd tags, files doubled,
  cut short, linked or piped back in, and a full disk.
- A million rows, 16,000 columns, and 3,000 boxes. Each took under 7 s.

### Bugs, worst first

**1. Two notes on either side of a box are shuffled together.** It happens when one of them has a
line just below the box, or just above it.

```
+-- Fragile ------------------------+
| Do not  +-- Imported --+  Always  |
| stack   | Inspect      |  keep    |
| or      +--------------+  upright |
| freeze                            |
+-----------------------------------+
```

- Right: `Do not stack or freeze; Always keep upright`, or a refusal with a place. Without the word
  `freeze`, the two notes do come out apart. README.md's limit only covers notes that are less than
  three columns apart. NOTES.md says that words with an outline between them have no gap, but not
  that they're read across it.
- Seen: `Mug,Fragile` is assigned `Do not Always stack keep or upright freeze`, with exit code 0.

**2. A box that's set aside with `# ` stays in force, if it's inside another or to its right.**

```
+-- Fragile ----------------+
| Bubble wrap               |
|                           |
|   # +-- Sale ----+        |
|   # | Send as is |        |
|   # +------------+        |
+---------------------------+
```

```
+-- Fragile --+   # +-- Sale ----+
| Bubble wrap |   # | Send as is |
+-------------+   # +------------+
```

- Right: there's no Sale box, or the drawing is refused. README.md says "To set a box aside, put
  `# ` before each of its lines", and a `#` in the margin would hide Fragile's lines too. The rules
  that `#` is text in a box, and that a comment ends at the next box, go against that promise here.
- Seen: with the first drawing and `--ignore Sale`, `Vase,Fragile;Sale` is assigned `Send as is`,
  and `Mug,Fragile` gets `Bubble wrap; # # #`. With the second, `Towel,Sale` is assigned
  `Send as is`. Both exit with 0.

**3. A line break where there's no blank makes a false contradiction.**

```
+-- Big ----------+  +-- Big ------+
| Two-person lift |  | Two-        |
|                 |  | person lift |
+-----------------+  +-------------+
```

- Right: `Sofa,Big` is assigned `Two-person lift`. README.md says that line breaks within a
  paragraph don't count as differences.
- Seen: `"Two-person lift"` contradicts `"Two- person lift"`, the sofa is conflicted, and the exit
  code is 1. Chinese does the same: `用气泡膜包装` contradicts `用气泡` over `膜包装`.

### For the owner to decide
These follow README.md or NOTES.md, but could hurt. Each exits with 0. Some were settled in earlier
tickets, and are here to show what they cost.
- **An open quote swallows a product.** The rows `"Big mug,Fragile` and `Plate 12",Imported` become
  one imported product. Ditto marks do it too: under `name,size,traits`, the rows `Mug,",Fragile`
  and `Towel,",` become one mug that gets `Ship as usual`.
- **A yes-or-no column with no box has no effect.** Bleach with `yes` under Hazmat gets
  `Ship as usual`. If that column is the first, and one cell is `n/a`, it isn't even named as ignored.
- **A comment to the left of a box can hide it all,** as a three-line title does beside a three-line
  Hazmat box. With yes-or-no columns, its products then get the instruction from outside the boxes.
- **A repeated step is dropped.** The paragraphs `Wrap`, `Box` and `Wrap` give `Wrap; Box`.
- **A box drawn with `x` is an instruction.** Products get `xxxxxxxxxx x Hazmat x xxxxxxxxxx`.
- **An instruction such as `-18 C` is written as it is,** and a spreadsheet may take it for a formula.
- **`--ignore Fragile` does nothing if Fragile is a box,** and doesn't say so. It's the safe choice,
  but the ticket makes no such exception. This is the open question in NOTES.md.
- **`--csv` doesn't exit with 3 if standard error can't be written,** though the changed products
  are listed only there.

## 2027-01-08, a second review, at e0fd0cd

### What I tried
I looked where the review above didn't, and haven't repeated what it found.
- 14,661 random drawings against a flood fill, mixing five line styles, tabs, CR LF, wide characters,
  and names in brackets or in bottom edges. None was misread. One was refused, as NOTES.md allows.
- 70,000 copies of them with a row shifted, cut short, dropped or doubled. None caused a panic. Apart
  from text that was cut off, 11 changed an answer, all with a shifted edge beside another outline.
- Over 70,000 Unicode characters, each in an instruction, in the report and in `--csv`.
- By hand: boxes that touch or pass behind others, a drawing in a code fence or a quoted email, files
  joined with `cat`, odd headers and arguments, and closed output.
- 500,000 rows in Russian with long old instructions (19 s, 2.7 GB), and a large list given as the
  drawing (refused in 5 s).

### Bugs, worst first

**1. Two boxes that share an edge with a third are read as one box that runs through it.** It
happens when they have the same name, and are level with each other.

```
          ┌─ Fragile ─┐
          │ Wrap      │
┌─ Big ───┤           ├─ Big ───┐
│ Lift    │ Insure    │ Lift    │
└─────────┤           ├─────────┘
          └───────────┘
```

- Right: a refusal with a place. README.md says that boxes "can't share an edge or a corner", and
  with one Big box it is refused. No line parts `Wrap` from `Insure`, and no Big box is drawn around
  `Insure` (rules 1 and 6). NOTES.md lets an edge have blanks, but `┤` and `├` aren't crossings.
- Seen: `Mug,Fragile` is assigned `Wrap` alone, and `Mirror,Fragile;Big` is assigned `Insure`, with
  exit code 0. It's the same with `┐ ┌` and `┘ └` at the joins, or with `+`, `-` and `|`.

Inner boxes that are flush with a side do it too. Here `Sofa,Big` is assigned `Ship`, and a product
with no traits is uncovered:

```
+-- Fragile ---+        +-- Cold ------+
|    +-- Big --+        +-- Big --+    |
|    | Crate   |  Ship  | Truck   |    |
|    +---------+        +---------+    |
+--------------+        +--------------+
```

**2. An invisible character before `# ` stops a line from being wholly a comment.** This one is rare.

```
+-- Fragile --+
| Wrap        |
+-------------+
Ship

# +-- Old --+
# | Hold    |
# +---------+
```

- Input: this drawing, with U+200B or U+200E before each `#`, as if the `# ` had been pasted.
- Right: there's no Old box. It looks just like one that's set aside as README.md says, and NOTES.md
  says that invisible characters take no column.
- Seen: `Towel,Old` is assigned `Hold`, with exit code 0.
- A byte-order mark does it too, as when `cat` joins two files. If the second starts with
  `# ===== Cold chain =====`, the drawing is refused for a stray line. Without the mark, it's read.

### For the owner to decide
These follow README.md or NOTES.md, or could fairly be wanted, but could hurt.
- **Stray marks outside the boxes cover the products with no traits,** with exit code 0. A doubled
  corner (`--++`) gives them `+`, and a quoted email gives `> > >`. A Markdown fence, a drop shadow,
  and `<-- Wrap` pointing at a small region do the same.
- **Two joined drawings don't contradict each other outside the boxes.** `Ship` under one and `Hold`
  under the other give `Ship; Hold`, with exit code 0.
- **Notes far apart can still be shuffled, with no box between them.** `Do not` / `stack` beside
  `Always` / `upright` gives `Do not Always stack upright` if they take alternate lines, and
  `Do not Always; stack upright` if they're double-spaced. It's worth mending with bug 1 of the
  first review.
- **A comment line splits a note.** `Do not`, `# agreed` and `stack` give `Do not; stack`.
- **`--ignore` can drop a box's name that has a comma,** if the cell spaces it differently. With a
  box and a tag both named `Batteries, lithium`, the cell `Batteries,lithium` gets the instruction
  from outside the box, with exit code 0. README.md says that a box's name is never ignored.
- **Case counts in Turkish.** Boxes named `Kırılgan` and `KIRILGAN` are two traits, so their
  contradiction is missed, and `--ignore indirim` doesn't match `İndirim`.
- **`Product name` isn't a name heading.** Under `Brand,Product name,traits`, products are shown by
  brand alone, and one with no brand gets the list refused with "this product has no name".
- **A row with only an invisible character is a product.** It's counted and assigned, with no name
  to be seen.
- **Many different uncovered combinations are slow on a huge drawing.** With test/large.py's drawing,
  200,000 products with four random traits each take 25 s, or 52 s with `--csv`. That falls to 4 s if
  each also has a trait with no box. I didn't count it as a bug, since no one would draw that by hand.
