// Applies a drawing's rules to a list of products.
import ./drawings { Region }
import ./policy { Rule, Verdict, is_right }
import ./products { Product }
import ./traits { Membership }

pub data Outcome { product: Product, verdict: Verdict }

pub data Audit { assigned: List<Outcome>, conflicted: List<Outcome>, uncovered: List<Outcome> }

pub spec fn Audit.products(self) -> [Product] {
  @assigned.map(each => each.product)
    + @conflicted.map(each => each.product)
    + @uncovered.map(each => each.product)
}

// The drawing has no place for a trait that it has no box for. If that trait were ignored, a
// misspelled "Fragil" would be handled as not fragile.
spec fn is_deserved(outcome: Outcome, regions: [Region]) -> Bool {
  if outcome.product.undrawn_traits.size > 0 { return outcome.verdict is :uncovered }
  is_right(outcome.verdict, regions, outcome.product.membership)
}

pub spec fn has_no_place(product: Product, regions: [Region]) -> Bool {
  product.undrawn_traits.size > 0 or is_right(:uncovered, regions, product.membership)
}

pub fn Audit.new(regions: [Region], products: [Product]) -> Audit {
  // Every product is counted once.
  claim result.assigned.size + result.conflicted.size + result.uncovered.size == products.size
  claim is_permutation(result.products(), products)

  // Each is in the list that it belongs in.
  claim every each in result.assigned {
    each.verdict is :assigned(_) and is_deserved(each, regions)
  }

  claim every each in result.conflicted {
    each.verdict is :conflicted and is_deserved(each, regions)
  }

  claim every each in result.uncovered { each.verdict is :uncovered and is_deserved(each, regions) }
  claim (result.uncovered.size > 0) == any product in products { has_no_place(product, regions) }

  // The report and --csv give each product the same verdict.
  spec in_order = outcomes_in_order(regions, products)
  claim result.assigned == in_order.filter(each => each.verdict is :assigned(_))
    and result.conflicted == in_order.filter(each => each.verdict is :conflicted)
    and result.uncovered == in_order.filter(each => each.verdict is :uncovered)

  rules = policy.rules_of(regions)
  var audit = Audit { assigned: [], conflicted: [], uncovered: [] }
  for index, product in products {
    // This keeps the proof that every product is counted once short.
    invariant is_permutation(audit.products(), products[..index])
    invariant audit.assigned == in_order[..index].filter(each => each.verdict is :assigned(_))
    invariant audit.conflicted == in_order[..index].filter(each => each.verdict is :conflicted)
    invariant audit.uncovered == in_order[..index].filter(each => each.verdict is :uncovered)

    outcome = outcome_of(product, rules)
    match outcome.verdict {
      :assigned(_) => audit.assigned.push(outcome)
      :conflicted => audit.conflicted.push(outcome)
      :uncovered => audit.uncovered.push(outcome)
    }
  }

  audit
}

// Returns the same outcomes as an Audit has, in the list's order.
pub fn outcomes_in_order(regions: [Region], products: [Product]) -> List<Outcome> {
  claim result.size == products.size and every index in 0..products.size {
    result[index].product == products[index] and is_deserved(result[index], regions)
  }

  claim result == products.map(product => outcome_of(product, policy.rules_of(regions)))

  rules = policy.rules_of(regions)
  products.map(product => outcome_of(product, rules))
}

fn outcome_of(product: Product, rules: Map<Membership, Rule>) -> Outcome {
  if product.undrawn_traits.is_empty() and rules.get(product.membership) is some(rule) {
    Outcome { product, verdict: rule.verdict }
  } else {
    Outcome { product, verdict: :uncovered }
  }
}
