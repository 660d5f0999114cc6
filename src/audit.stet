// Applies a drawing's rules to a list of products.
import ./drawings { Region }
import ./policy { Verdict, is_right }
import ./products { Product }

pub data Outcome { product: Product, verdict: Verdict }

pub data Audit { assigned: List<Outcome>, conflicted: List<Outcome>, uncovered: List<Outcome> }

// The drawing has no place for a trait that it has no box for. If that trait were ignored, a
// misspelled "Fragil" would be handled as not fragile.
spec fn is_deserved(outcome: Outcome, regions: [Region]) -> Bool {
  if outcome.product.undrawn_traits.size > 0 { return outcome.verdict is :uncovered }
  is_right(outcome.verdict, regions, outcome.product.membership)
}

pub fn Audit.new(regions: [Region], products: [Product]) -> Audit {
  // Every product is counted once.
  claim result.assigned.size + result.conflicted.size + result.uncovered.size == products.size
  claim is_permutation(
    (result.assigned + result.conflicted + result.uncovered).map(each => each.product),
    products,
  )

  // Each is in the list that it belongs in.
  claim every each in result.assigned {
    each.verdict is :assigned(_) and is_deserved(each, regions)
  }

  claim every each in result.conflicted {
    each.verdict is :conflicted and is_deserved(each, regions)
  }

  claim every each in result.uncovered { each.verdict is :uncovered and is_deserved(each, regions) }

  rules = policy.rules_of(regions)
  var audit = Audit { assigned: [], conflicted: [], uncovered: [] }
  for product in products {
    verdict: Verdict = if product.undrawn_traits.is_empty()
        and rules.get(product.membership) is some(rule) {
      rule.verdict
    } else {
      :uncovered
    }

    outcome = Outcome { product, verdict }
    match verdict {
      :assigned(_) => audit.assigned.push(outcome)
      :conflicted => audit.conflicted.push(outcome)
      :uncovered => audit.uncovered.push(outcome)
    }
  }

  audit
}
