# boxrules

boxrules checks a handling policy that's drawn as overlapping boxes in a text file. Each box is
named for a trait of a product, such as Fragile or Imported, and each region has an instruction
typed in it. The program writes the drawing's rules in plain words, and applies them to a list of
products. It tells you where the drawing contradicts itself, and which products it has no place for.

## An example
This drawing is in examples/handling.txt:

```
# Handling policy for homeware

+-- Fragile -----------------+
|                            |
|  Bubble wrap  +------------+-- Imported ---------+
|               | Wrap and   |                     |
|               | inspect    |  Check customs      |
+---------------+------------+  papers             |
                |                    +-------------+-- Oversized --+
                |                    | Use bonded  |               |
                |                    | freight     |  Two-person   |
                +--------------------+-------------+  lift         |
  Ship as usual                      |                             |
                                     +-----------------------------+
```

This list of products is in examples/products.csv:

```
sku,name,price,Fragile,Imported,Oversized
H-101,Stoneware mug,12.00,yes,no,no
H-102,Murano vase,180.00,yes,yes,no
H-103,Cotton towel,9.50,no,no,no
H-104,Teak wardrobe,940.00,no,yes,yes
H-105,Floor mirror,210.00,yes,no,yes
H-106,Crystal chandelier,1250.00,yes,yes,yes
H-107,Wine glasses,32.00,yes,no,no
```

Build the program, and give it the drawing and the list:

    stet build -o tmp/boxrules
    tmp/boxrules examples/handling.txt examples/products.csv

It prints this report:

```
Rules
  If a product is Fragile, but neither Imported nor Oversized:
    Bubble wrap
  If a product is Fragile and Imported, but not Oversized:
    Wrap and inspect
  If a product is Imported, but neither Fragile nor Oversized:
    Check customs papers
  If a product is Imported and Oversized, but not Fragile:
    Use bonded freight
  If a product is Oversized, but neither Fragile nor Imported:
    Two-person lift
  If a product is neither Fragile, Imported nor Oversized:
    Ship as usual

Assigned products
  Fragile, but neither Imported nor Oversized: Bubble wrap
    H-101 Stoneware mug (line 2)
    H-107 Wine glasses (line 8)
  Fragile and Imported, but not Oversized: Wrap and inspect
    H-102 Murano vase (line 3)
  neither Fragile, Imported nor Oversized: Ship as usual
    H-103 Cotton towel (line 4)
  Imported and Oversized, but not Fragile: Use bonded freight
    H-104 Teak wardrobe (line 5)

Uncovered products
  Fragile and Oversized, but not Imported: the drawing has no such region
    H-105 Floor mirror (line 6)
  Fragile, Imported and Oversized: the drawing has no such region
    H-106 Crystal chandelier (line 7)

Columns that were ignored, since no box has their name
  price

7 products: 5 assigned, 0 conflicted, 2 uncovered
```

Being outside a box matters as much as being inside it. The mirror is Fragile and Oversized, but
those two boxes don't overlap, so it gets neither one's instruction. Each product ends up in one of
three groups:
- It's **assigned** if the drawing has one instruction for exactly its traits.
- It's **conflicted** if two regions with its traits have different instructions. That's called a
  contradiction, and examples/contradiction.txt has one.
- It's **uncovered** if the drawing has no instruction for its traits.

You can leave out the list to check just the drawing. The program exits with 0 if all is well, 1 if
there's a contradiction or an uncovered product, 2 if a file is refused, and 3 if the output
couldn't be written.

## The drawing
A drawing is a UTF-8 text file. If it can't be read, it's refused with the line and column of the
mistake. NOTES.md has the finer rules, for lists as well as drawings.

### Boxes
- Draw rectangles with `+`, `-` and `|`, or with box-drawing characters.
- Type each box's name in its top or bottom edge. Boxes with the same name stand for one trait.
- Boxes may overlap, nest or stand apart. They can't share an edge or a corner, since such a drawing
  can be read in more than one way.
- A crossing can be a `+`, or either line can pass over the other.
- An edge may be dashed. Put a name in such an edge in brackets, as in `+- - [Fragile] - -+`.
- An edge is refused if it's wholly blank, for two columns or more, from one side that it meets to
  the next. That includes its own box's sides. So a box can't be drawn as passing behind another,
  and its edges have to go all the way across.

### Instructions
- All the text in a region is its instruction. A blank region gives no product a place.
- **Text outside every box is the instruction for products with none of the traits,** so make a
  title a comment.
- A region's paragraphs make one instruction. Their order counts, since they may be steps, and one
  that's repeated counts once.
- Put a region's notes one under another. In a paragraph of two or more lines, a gap of three or
  more blank columns between two words is refused, since it may be two notes or a table.
- Notes on either side of a box are separate paragraphs, unless a line above or below the box joins
  them. A paragraph that has words on both sides of an outline in the same line is refused.
- Four or more in a row of any one of `*`, `~`, `_`, `.` and `#` are refused as a stray line, while
  `Wait...` and `**Urgent**` are text.

### Comments
- Put a comment on a line of its own that starts with `#` and a blank. `#2 only` is refused there,
  but inside a box or after other words, `#` is text.
- To set a box aside, put `# ` before each of its lines. This only works if the box has those lines
  to itself, since all of a line that starts with `# ` is a comment. Inside another box, or to its
  right, a box with a `#` before each line is refused. Delete it, or move it to lines of its own.

### Contradictions
- Two regions contradict each other if they have the same traits and different instructions. Case
  and invisible characters don't count as differences, and nor does the number of blanks or line
  breaks between two words of a paragraph.
- Blanks and line breaks don't count at all in two places: after a hyphen that directly follows a
  letter or a digit, and between two wide characters, as in Chinese. So `Two-` over `person lift` is
  `Two-person lift`. Elsewhere they part words, so `2 5 kg` isn't `25 kg`. This goes for
  contradictions, repeated paragraphs and changed products, but not for names or tags. A line break
  is still printed as a blank.

## The product list
The list is a UTF-8 CSV file with a header. Each row is one product, even if it repeats another.
There are two ways to give the products' traits:
- The list can have a yes-or-no column named for each box, as the example does.
- It can have one column named `traits`, with cells such as `Fragile; Imported`. A product that
  lists a trait with no box is uncovered, unless you ignore that trait.

A `"` is ordinary text in a cell that doesn't start with one, so `12" plate` needs no quotes.

## Ignoring tags that don't matter
If the `traits` column also has marketing tags, as in `Fragile; Sale; New in`, name them before
your drawing and your list:

    tmp/boxrules --ignore "Sale; New in" drawing.txt products.csv

Each product is then handled as if its cell didn't list them, and nothing is printed about them.
`--csv` still writes the cell as it was, tags and all.
- Separate the tags with `;`, `,` or `|`, or give the option more than once. If the first starts
  with a dash, write `--ignore=-sale`.
- A tag is matched whole, apart from case, spacing and invisible characters. `Sale` doesn't match
  `Sale item`, and a misspelled `Fragil` still leaves its product uncovered.
- **A box's name is never ignored.** If you draw a box named Sale, its products get its instructions
  even with `--ignore Sale`, and nothing is printed about that.
- With yes-or-no columns, or with no list, the option does nothing.
- It isn't remembered. Give it on every run, even on the output of `--csv`.

## Writing the handling back into the list
To get the results into a spreadsheet, use `--csv`:

    tmp/boxrules --csv examples/handling.txt examples/products.csv > tmp/filled.csv

This prints the list in place of the report, with three columns added at the right:

| Column | An assigned product | Any other |
|-|-|-|
| `handling status` | `assigned` | `conflicted` or `uncovered` |
| `handling instruction` | its instruction | empty |
| `handling reason` | empty | its heading in the report, which says why |

If the list already has any of them, they're refilled where they stand. Your own cells keep their
text. The contradictions, changed products, ignored columns and totals go to standard error, and the
exit codes are the same. Send the output to a new file, since `>` empties its file before it's read.

**Nothing is added to guard against spreadsheet formulas.** A cell or an instruction that starts
with `=`, `+`, `-` or `@` is written as it is, and a spreadsheet that opens the file may run it.

## Seeing what a redrawing changed
Run the new drawing on a list that has a `handling instruction` column, with or without `--csv`. A
product has changed if its cell differs from what `--csv` would put there. The two are compared as
regions' instructions are. Changes don't affect the exit code.

These commands change one instruction, and run the new drawing on the list that was filled in above:

    sed 's/Bubble wrap/Double box /' examples/handling.txt > tmp/redrawn.txt
    tmp/boxrules --csv tmp/redrawn.txt tmp/filled.csv > tmp/refilled.csv

The second prints this on standard error:

```
Changed products
  from "Bubble wrap" to "Double box"
    H-101 Stoneware mug (line 2)
    H-107 Wine glasses (line 8)

Columns that were ignored, since no box has their name
  price

7 products: 5 assigned, 0 conflicted, 2 uncovered (2 changed)
```

## Limits
- Notes that are less than three columns apart are read straight across, as one.
- Notes side by side with no outline between them are also mixed up, however far apart, if they take
  alternate lines or are double-spaced.
- A box drawn with other marks, such as `x` or `* * *`, is read as text.
- A box that's wholly in comments is left out.
- A yes-or-no column with no box never makes a product uncovered. It's ignored, and the report names
  it.
- A `+` that could be a crossing or a corner may get a good drawing refused.
- A cell that starts with `"` runs to the closing quote, even over several lines. If that quote is
  missing, an inch mark at the end of a later cell is taken for it, and can join the rows between.
- If one heading has a whole header inside it, with another separator and all three handling
  columns, the output of `--csv` may be read back with that separator.
- Stray marks outside the boxes, such as a code fence, become the instruction for products with no
  traits.
- A comment line splits a note in two.
- If a box's name has a comma, a cell has to space it the same way. Otherwise its pieces are tags,
  which `--ignore` can drop.
- Turkish dotted and dotless i are different letters.
- Two Korean instructions that differ only in the blanks between words count as the same.
- `Product name` isn't a name heading, though `Product` and `Name` are. So a product isn't shown by
  that column, unless it's the first that holds no trait or handling.

## How far to trust it
The proofs cover what's decided once the boxes, instructions and products have been read. They hold
for every run that finishes, and indexes and arithmetic are checked as it runs.

**These are proved:**
- Every place that isn't on an outline is in a region, and a region has just the traits of the boxes
  around it.
- A product is only assigned an instruction from a region with exactly its traits, and only if no
  other such region disagrees. It's only conflicted if they do disagree. It's only uncovered if no
  such region has an instruction, or if one of its traits has no box.
- Every product is listed once and counted once, as assigned, conflicted or uncovered.
- Every contradiction is reported with all of its places, and never as a rule. Nothing else is
  called a contradiction.
- With a report, the exit code is 1 if there's a contradiction or an uncovered product, and 0 if
  there's neither, though it may be 3 instead. It's never 0 without one, except for a request such
  as `--help`.
- `--csv` has as many rows as products, and filling them keeps their order, your headings and your
  own cells. The status and instruction that it works out for a product match the report's verdict.
- If the list has old instructions, the products that are listed as changed are just those whose
  instruction differs.
- Of a product's traits that have no box, `--ignore` drops those that you named and no others. It
  changes nothing else in the list.

**These are only tested,** by examples, and by comparing generated inputs with simple models:
- Reading the drawing is only tested. That includes its outlines, names, instructions and comments,
  and that each region is one whole connected piece.
- So is reading the list, with its old instructions, and splitting a cell or an option into tags.
- So are refusing a bad file at the right place, and telling whether two names or two instructions
  are the same.
- So is all the text that's printed, including each condition, the instruction that's shown with
  each product, and that the report has every rule and blank region.
- It's only tested that `--csv` prints each product's handling and reason on its own row, under the
  right headings and with the right quotes, and that it prints the same again from its own output.
- It's only tested that exit code 3 means that the output was lost.

The largest test has 120 boxes and 200,000 products, with and without `--csv`, and with 5,000
ignored tags. To check all of this yourself, run `stet prove --thorough`, and then
`stet test --thorough --scripts`.
