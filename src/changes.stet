// Decides which products have changed, by comparing their old instructions with their new ones.
import ./audit { Outcome, outcomes_in_order }
import ./drawings { Drawing }
import ./products { ProductList }
import ./spelling { instruction_key }

pub fn changed_outcomes(drawing: Drawing, list: ProductList) -> List<Outcome> {
  // A product has changed just when its old instruction isn't the one that --csv would write.
  claim if list.has_old_instructions {
    result == outcomes_in_order(drawing.regions, list.products).filter(each => match each.verdict {
      :assigned(instruction) =>
        instruction_key(each.product.old_instruction) != instruction_key(instruction)
      else => instruction_key(each.product.old_instruction) != instruction_key("")
    })
  } else {
    result.is_empty()
  }

  if not list.has_old_instructions { return [] }
  outcomes_in_order(drawing.regions, list.products).filter(has_changed)
}

fn has_changed(outcome: Outcome) -> Bool {
  (before, after) = change_keys(outcome)
  before != after
}

pub fn change_keys(outcome: Outcome) -> (Text, Text) {
  // Two changes are the same just when their old instructions are, and their new ones are.
  claim result.0 == instruction_key(outcome.product.old_instruction)
  claim result.1
    == if outcome.verdict is :assigned(now) { instruction_key(now) } else { instruction_key("") }

  (instruction_key(outcome.product.old_instruction), instruction_key(outcome.verdict.instruction()))
}
