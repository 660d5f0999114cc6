# boxrules

Reads a text drawing of overlapping boxes, writes its rules in plain words, and finds the products
that the drawing has no place for.

```
# Handling policy for homeware

+-- Fragile -----------------+
|                            |
|  Bubble wrap  +------------+-- Imported ---------+
|               | Wrap and   |                     |
|               | inspect    |  Check customs      |
+---------------+------------+  papers             |
                |                    +-------------+-- Oversized --+
                |                    | Use bonded  |               |
                |                    | freight     |  Two-person   |
                +--------------------+-------------+  lift         |
  Ship as usual                      |                             |
                                     +-----------------------------+
```

## Running it

    stet build -o tmp/boxrules
    tmp/boxrules examples/handling.txt                        # just the rules
    tmp/boxrules examples/contradiction.txt                   # a drawing that contradicts itself
    tmp/boxrules examples/handling.txt examples/products.csv  # the rules, applied to products

The last of these prints (shortened):

```
Rules
  If a product is Fragile, but neither Imported nor Oversized:
    Bubble wrap
  ...

Assigned products
  Fragile, but neither Imported nor Oversized: Bubble wrap
    H-101 Stoneware mug (line 2)
  ...

Uncovered products
  Fragile and Oversized, but not Imported: the drawing has no such region
    H-105 Floor mirror (line 6)
  ...

7 products: 5 assigned, 0 conflicted, 2 uncovered
```

It exits with 0 if all is well, 1 if there's a contradiction or an uncovered product, 2 if a file is
refused, and 3 if the output couldn't be written.

## The drawing
- Draw rectangles with `+`, `-` and `|`, or with box-drawing characters, in a UTF-8 file. A crossing
  can be a `+`, or either line can pass over the other. Four or more in a row of `*`, `~`, `_`, `.`
  or `#` are refused as a stray line, while `Wait...` and `**Urgent**` are text.
- Type each box's name in its top or bottom edge. Boxes with the same name stand for one trait. In
  a dashed edge, put it in brackets: `+- - [Fragile] - -+`.
- Boxes may overlap, nest or stand apart. They can't share an edge or a corner, since such a drawing
  can be read in more than one way.
- An edge may be dashed, but it's refused if it's wholly blank, for two columns or more, from one
  side that it meets to the next. That includes its own box's sides. So a box can't be drawn as
  passing behind another: draw its edges all the way across.
- All the text in a region is its instruction. **Text outside every box is the instruction for
  products with none of the traits,** so put a title or a comment on a line of its own that starts
  with `#` and a blank. `#2 only` is refused there, but inside a box or after other words, `#` is
  text.
- To set a box aside, put `# ` before each of its lines. This only works if the box has those lines
  to itself, since all of a line that starts with `# ` is a comment. Inside another box, or to its
  right, a box with a `#` before each line is refused. Delete it, or move it to lines of its own.
- A blank region gives no product a place.
- A region's paragraphs make one instruction. Their order counts, since they may be steps, and one
  that's repeated counts once.
- Put a region's notes one under another. In a paragraph of two or more lines, a gap of three or
  more blank columns between two words is refused, since it may be two notes or a table.
- Notes on either side of a box are separate paragraphs, unless a line above or below the box joins
  them. A paragraph that has words on both sides of an outline in the same line is refused.
- Two regions contradict each other if they have the same traits and different instructions. Case
  and invisible characters don't count as differences, and nor does the number of blanks or line
  breaks between two words of a paragraph.
- Blanks and line breaks don't count at all in two places: after a hyphen that directly follows a
  letter or a digit, and between two wide characters, as in Chinese. So `Two-` over `person lift` is
  `Two-person lift`. Elsewhere they part words, so `2 5 kg` isn't `25 kg`. This goes for
  contradictions, repeated paragraphs and changed products, but not for names or tags. A line break
  is still printed as a blank.

## The product list
It's a UTF-8 CSV file with a header, and one product on each row, even if a row is repeated. Give it
either:
- a yes-or-no column named for each box, as in examples/products.csv, or
- one column named `traits`, with cells such as `Fragile; Imported`. A product that lists a trait
  with no box is uncovered, unless you ignore that trait.

A `"` is ordinary text in a cell that doesn't start with one, so `12" plate` needs no quotes.

## Ignoring tags that don't matter
If the `traits` column also has marketing tags, as in `Fragile; Sale; New in`, name them:

    tmp/boxrules --ignore "Sale; New in" drawing.txt products.csv

Each product is then handled as if its cell didn't list them, and nothing is printed about them.
`--csv` still writes the cell as it was, tags and all.
- Separate the tags with `;`, `,` or `|`, or give the option more than once. If the first starts
  with a dash, write `--ignore=-sale`.
- A tag is matched whole, apart from case, spacing and invisible characters. `Sale` doesn't match
  `Sale item`, and a misspelled `Fragil` still leaves its product uncovered.
- **A box's name is never ignored.** If you draw a box named Sale, its products get its instructions
  even with `--ignore Sale`, and nothing is printed about that.
- With yes-or-no columns, or with no list, the option does nothing.
- It isn't remembered. Give it on every run, even on the output of `--csv`.

## Writing the handling back into the list

    tmp/boxrules --csv examples/handling.txt examples/products.csv > tmp/filled.csv

This prints the list in place of the report, with three columns added at the right:

| Column | An assigned product | Any other |
|-|-|-|
| `handling status` | `assigned` | `conflicted` or `uncovered` |
| `handling instruction` | its instruction | empty |
| `handling reason` | empty | its heading in the report, which says why |

If the list already has any of them, they're refilled where they stand. Your own cells keep their
text. The contradictions, changed products, ignored columns and totals go to standard error, and the
exit codes are the same. Send the output to a new file, since `>` empties its file before it's read.

**Nothing is added to guard against spreadsheet formulas.** A cell or an instruction that starts
with `=`, `+`, `-` or `@` is written as it is, and a spreadsheet that opens the file may run it.

## Seeing what a redrawing changed
Run the new drawing on a list that has a `handling instruction` column, with or without `--csv`. A
product has changed if its cell differs from what `--csv` would put there. The two are compared as
regions' instructions are. Changes don't affect the exit code.

```
Changed products
  from "Bubble wrap" to "Double box"
    H-101 Stoneware mug (line 2)
    H-107 Wine glasses (line 8)
  from "Ship as usual" to nothing
    H-103 Cotton towel (line 4)
...
7 products: 4 assigned, 0 conflicted, 3 uncovered (3 changed)
```

## Limits
- Notes that are less than three columns apart are read straight across, as one.
- Notes side by side with no outline between them are also mixed up, however far apart, if they take
  alternate lines or are double-spaced.
- A box drawn with other marks, such as `x` or `* * *`, is read as text.
- A box that's wholly in comments is left out.
- A yes-or-no column with no box never makes a product uncovered. It's ignored, and the report names
  it.
- A `+` that could be a crossing or a corner may get a good drawing refused.
- A cell that starts with `"` runs to the closing quote, even over several lines. If that quote is
  missing, an inch mark at the end of a later cell is taken for it, and can join the rows between.
- If one heading has a whole header inside it, with another separator and all three handling
  columns, the output of `--csv` may be read back with that separator.
- Stray marks outside the boxes, such as a code fence, become the instruction for products with no
  traits.
- A comment line splits a note in two.
- If a box's name has a comma, a cell has to space it the same way. Otherwise its pieces are tags,
  which `--ignore` can drop.
- Turkish dotted and dotless i are different letters.
- Two Korean instructions that differ only in the blanks between words count as the same.
- `Product name` isn't a name heading.

## How far to trust it
The proofs cover what's decided once the boxes, instructions and products have been read. Reading
the files, telling whether two names or instructions are the same, and the text that's printed are
only tested. That text includes the instruction that's shown with each product. The proofs are about
runs that finish, and indexes and arithmetic are checked at run time.

**Proved of the drawing:**
- A trait holds all of the boxes with its name, and no others. Every box is in just one trait.
- Every place on the page that isn't on an outline is in a region. If a region has a trait, all of
  it is inside that trait's boxes. If not, none of it is.
- A combination of traits is a contradiction exactly when two of its regions disagree.

**Proved of the products:**
- An assigned product's instruction comes from a region with exactly its traits, and no other such
  region disagrees. A conflicted product's regions do disagree. An uncovered product has no region
  with an instruction, or has a trait with no box.
- Every product is counted once, as assigned, conflicted or uncovered.

**Proved of the report:**
- Every contradiction has an entry with all the places where its instructions are typed. Nothing
  else is called a contradiction, and no rule is given for a combination that is one.
- Every product has one line, in the section for its verdict, with those that have the same traits.
- The totals count those lines, and add up to the number of products.
- If a list is given, the report is about it.
- The exit code is never 0 without a report, except for a request such as `--help`.
- With a report, the exit code is 1 if there's a contradiction or an uncovered product, and 0 if
  there's neither. It may be 3 instead, and it's only tested that 3 means lost standard output.

**Proved of `--csv` and the changes:**
- There are as many rows as products. Filling them keeps their order, your headings, and every cell
  outside the handling columns.
- The status and instruction that are worked out for a product match its verdict in the report. The
  instruction is one that's typed for its traits, and a conflicted or uncovered product gets none.
  That they land on that product's own row, under the right headings, is only tested.
- If the list has old instructions, the products that are listed as changed, and counted, are just
  those whose instruction differs. Each shares a heading with those that have the same change.

**Proved of `--ignore`,** once the option and the cells are split into tags and traits:
- Of a product's traits that have no box, it loses all that were named, and no others.
- Nothing else in the list changes: not a product's boxes, nor the cells that `--csv` writes back.
  Without the option, no product changes at all.

**Only tested,** by examples, and by comparing generated inputs with models that know what was written:
- Following the outlines and reading their names, in drawings that are whole, damaged or crowded.
- That an edge is refused if it's blank from one side to the next, and read if it has a dash there.
- That each region is one whole connected piece, and reading its instruction and where that starts.
  Generated instructions have several words, lines and paragraphs. They and the names have `+` and `-`.
- That every word outside a comment is in its region's instruction, unless the drawing is refused
  for a `#`, a wide gap, a stray line or a paragraph that's parted by an outline.
- That no paragraph is read across an outline.
- That a box with a `#` before each of its lines is left out or refused, wherever it stands.
- Which blanks and line breaks make two instructions differ, and that any other visible difference
  but case does.
- Reading the list, with a `traits` column or with yes-or-no columns in any order, and with inch
  marks in its names and headings.
- Refusing a bad file with the place of the mistake. A crowded drawing that's good can be refused
  too (see NOTES.md).
- The report's wording and layout, and that it has every rule and blank region. The wording includes
  each condition, and the instruction in the heading above a product. All that's printed is compared
  with a model's.
- Finding the handling columns, reading each row's cells and old instruction, and that an old
  instruction has no effect on how a product's traits are read.
- That `--csv` prints each product's row with its own handling, including the reason.
- Its quotes and line endings, and what it prints on standard error.
- That `--csv` prints the same bytes from its own output, with no product changed.
- Where the tags of `--ignore` are split, and that the report, the reasons and the exit code are
  those of a list that had its tags stripped by hand.

The largest test has 120 boxes and 200,000 products, with and without `--csv`, and with 5,000
ignored tags.
