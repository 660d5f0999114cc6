# Notes

## Rules that must always hold
1. An instruction belongs to exactly the boxes that are drawn around it. The shape where two boxes
   overlap is never mistaken for a box.
2. A product only gets an instruction from a region that is inside the boxes of all its traits, and
   outside all the others.
3. If two regions with the same memberships give different instructions, I'm told, and no product
   gets either one. Instructions that differ in more than case, spacing or invisible characters are
   always different.
4. Every product is counted once, as assigned, conflicted or uncovered. One for which the drawing
   has no instruction is listed as uncovered.
5. A drawing or a list that can't be read is refused with the place of the mistake, never guessed at.
6. Every word that I type in a region, outside a comment, is in that region's instruction, and no
   paragraph is read across an outline. Otherwise the drawing is refused with a place. A repeated
   paragraph counts once.
7. A box with `# ` before each of its lines never decides a product's instruction.
8. An inch mark outside a quoted cell never joins two products' rows or shifts a product's cells.
9. `--csv` writes each product on exactly one row, with its own cells intact and the verdict that
   the report gives it.
10. An old instruction never decides a verdict, and is never left on a conflicted or uncovered
    product.
11. Given its own output, the same drawing and the same `--ignore`, `--csv` prints the same bytes,
    and no product has changed. README.md's limit on a header inside a heading is the one exception.
12. Only a tag that I named with `--ignore` is ever ignored, so a misspelled `Fragil` still leaves
    its product uncovered. A box's name is never ignored, and nothing is printed about that.

## Other rules
Neither SPEC.md nor README.md gives these.

### Text
- Columns are counted as an editor shows them: tab stops are 8 apart, a wide character takes two,
  and invisible characters take none.
- Names, headings and traits are compared as tags are, so `New  in` is `new in`, but `Newin` isn't.
- A region that has only invisible characters is blank. They don't count before a `#` either, and a
  byte-order mark on any line is one of them.
- When instructions are compared, a hyphen is `-`, U+2010 or U+2011, but not an en dash. A letter or
  a digit may be of any script, and have accents. A wide character is one that takes two columns by
  itself, so most emoji count too.

### Outlines and names
- An edge may be drawn with `=`. A side may not have a gap. An edge that's blank from one side to
  the next is refused where it meets the first.
- Any name may be in square brackets, may hide a crossing, and may be repeated on the same box.
- A name may hold `+` and single dashes. Two dashes in a row, or one beside a corner or a crossing,
  belong to the edge. One that stands apart at either end, as in `Grade A -`, is refused unless the
  name is in brackets.
- `+-` (unless a digit follows) and `+word+` are read as the start of a box. A `+` in a name or an
  instruction that has two strokes straight under it may be taken for a corner, and a corner with no
  dash beside it and no `|` under it may be missed. The drawing is then refused.
- If a side crosses `-- Grade A+ --` at the `+`, the box could be Grade A or Grade A+, so it's
  refused. In `Grade A+--` or `Grade A + --`, the `+` is taken as a crossing.

### Regions and instructions
- Regions that only touch diagonally are separate, and so is a gap that boxes surround.
- A blank region doesn't contradict another with the same memberships that has an instruction. A
  combination that's drawn but has no instruction is listed under "Blank regions". That alone
  doesn't change the exit code.
- A region's paragraphs are joined by a semicolon.
- A paragraph with a wide gap, or with words on both sides of an outline, is refused at the word
  after the gap or the outline. The page's first wide gap is named, or if it has none, the first
  word after an outline. Words with an outline between them have no gap, and a comment or a
  paragraph of one line may be spaced freely.
- A `|`, a box-drawing corner, or more than two dashes in a row, even as `- - -`, is a stray line
  too. A stray line is refused in an instruction or in a comment to the right of a box, at the first
  character that's too many.
- A comment can also follow a box's outline outside all the boxes, and then it ends at the next box.
  There, as at the start of a line, a `#` with anything but a blank or the end of the line after it
  is refused, even if that's an outline. A comment that hides only some of a box's lines is refused.
  So is a box that no comment hides, if it has a `#` to the left of every line with at most blanks
  between. That's refused at the top `#`, unless its top line starts with a `#` that has no blank
  after it, which is named instead.

### The product list
- A list's cells may be separated by commas, semicolons, tabs or bars. Empty rows are skipped, and
  lines end in LF or CR LF. If a header makes sense with two separators, the one that gives it more
  handling columns is taken.
- A quoted cell has to end at its closing quote. If blanks of any kind or invisible characters come
  before its first `"`, the list is refused.
- Yes and no may also be y/n, true/false or 1/0. A blank is refused, since it may mean "not checked".
- In a `traits` column, traits are separated by `;`, `,` or `|`, and a blank means none. A list can't
  have both that column and a column for a box. If a box is named Traits, the column is that box's.
- A box's name may hold those separators, and the longest name that fits is taken. If its pieces are
  all boxes too, as with Wet, Cold and `Wet, cold`, the cell is refused.
- `--ignore` only applies once a row has been read and its cell split into traits. With a box named
  `Books, rare`, ignoring `rare` doesn't break that name up, and ignoring `Sale` doesn't make it out
  of `Books, Sale, rare`. A row with nothing but ignored tags is refused as having no name, and
  isn't skipped as empty.
- A product is shown by the first column that isn't a trait or a handling column, along with any
  named id, sku, product, item, name or title. A row in which these are all blank is refused, even
  if only its handling is left. If that first column has some other heading, and only yes, no or
  blanks, it's also listed as ignored, since it may be a trait.
- When a product or an ignored column is shown, each run of CRs, LFs and tabs, with any blanks
  beside it, is one blank. Other spacing is kept. Any other control character is U+FFFD, in the
  report and in a reason that `--csv` writes.

### Handling columns and changes
- The handling columns are matched as other headings are, and aren't listed as ignored. A list with
  one twice is refused. If a box has the name of one, that column alone is the box's, and `--csv` is
  refused, whether or not the list has the column.
- `--csv` keeps the rows' order, and leaves out empty rows. It keeps the list's separator and any
  byte-order mark, and the exact text of every heading, and of every cell that it doesn't fill.
  Every row ends as the header did, or in LF if that had no ending.
- `--csv` quotes a cell just when it holds the separator, a `"`, a CR or an LF.
- A refusal prints no rows, and `--csv` without a list exits with 2.
- Changed products share a heading if their old instructions are the same and so are their new ones,
  whatever their traits. It has the first one's spellings, with single spaces. Headings come in the
  order of their first products, and products in the list's order.
- If the list has a `handling instruction` column, the totals end with the count of changes, even
  if it's 0.
