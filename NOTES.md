# Notes

## Open questions
- **Is text outside every box an instruction or a caption?** It's taken as the instruction for
  products with none of the traits, since being outside matters as much as being inside. So a title
  has to be marked as a comment, with `#`.
- **Does a blank region give a product a place?** It's taken not to, so the product is uncovered. Nor
  does a blank region contradict another with the same memberships that has an instruction.
- **What if a product is listed twice?** Each row is taken as a product of its own, since names
  needn't be unique.

## Rules that must always hold
1. An instruction belongs to exactly the boxes that are drawn around it. The shape where two boxes
   overlap is never mistaken for a box.
2. A product only gets an instruction from a region that is inside the boxes of all its traits, and
   outside all the others.
3. If two regions with the same memberships give different instructions, I'm told, and no product
   gets either one.
4. A product for which the drawing has no instruction is listed as uncovered.
5. Every product is counted once, as assigned, conflicted or uncovered.
6. A drawing or a list that can't be read is refused with the place of the mistake, never guessed at.
