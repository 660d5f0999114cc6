// Groups products by their traits, and words the heading that a group shares. The report and the
// reasons that --csv writes both go by these, so that a reason matches its product's heading.
import ./audit { Outcome }
import ./drawings { Drawing }
import ./products { Product }
import ./spelling { name_key }
import ./traits { Membership }
import ./wording { condition, listed }

// A product's boxes, and the keys of its traits that have no box.
pub type TraitsKey = (Membership, List<Text>)

// Two products are in one group just when these are equal.
pub fn traits_key(product: Product) -> TraitsKey { (product.membership, undrawn_keys(product)) }

fn undrawn_keys(product: Product) -> List<Text> {
  // Neither the order of the traits counts, nor how they're typed.
  claim result.is_sorted() and is_permutation(result, product.undrawn_traits.map(name_key))

  product.undrawn_traits.map(name_key).sorted()
}

pub spec fn has_same_traits(one: Product, other: Product) -> Bool {
  one.membership == other.membership and undrawn_keys(one) == undrawn_keys(other)
}

// Returns the groups in the order of their first products.
pub fn group_by_traits(outcomes: [Outcome]) -> List<List<Outcome>> {
  claim is_permutation(result.flat_map(group => group), outcomes)
  claim every group in result {
    group.size > 0
      and group == outcomes.filter(each => has_same_traits(each.product, group[0].product))
  }

  by_traits = outcomes.group_by(each => traits_key(each.product))
  prove every each in outcomes { traits_key(each.product) returns _ }
  prove every _, group in by_traits {
    group.size > 0
      and group == outcomes.filter(each => has_same_traits(each.product, group[0].product))
  } by {
    prove outcomes.has(group[0])
    filter_same(
      outcomes,
      each => traits_key(each.product) == traits_key(group[0].product),
      each => has_same_traits(each.product, group[0].product),
    )
  }

  spec joined = by_traits.values().flat_map(group => group)
  prove every one: Outcome { joined.count_of(one) == outcomes.count_of(one) } by {
    sum_by_groups(
      outcomes,
      each => traits_key(each.product),
      by_traits,
      each => Int(identical(each, one)),
    )
    sum_by_pieces(joined, by_traits.values(), each => Int(identical(each, one)))
  }

  // This moves the groups, where values() would copy every product.
  spec values = by_traits.values()
  var groups = List<List<Outcome>>()
  pairs = by_traits.into_list()
  for (_, group) in take pairs { groups.push(group) }
  prove identical(groups, values)
  groups
}

// Puts a product's traits and its outcome into words. A group is explained by its first product,
// which decides how the traits with no box are spelled and ordered.
pub fn explain(drawing: Drawing, outcome: Outcome) -> Text {
  membership = outcome.product.membership
  undrawn = outcome.product.undrawn_traits
  reason: Text = match outcome.verdict {
    :assigned(instruction) => instruction
    :conflicted => "its regions contradict each other"
    :uncovered if not undrawn.is_empty() => "no box is named {listed(undrawn, "or")}"
    :uncovered if drawing.regions.any(each => each.membership == membership) =>
      "its region is blank"
    :uncovered => "the drawing has no such region"
  }

  "{condition(drawing.trait_names + undrawn, membership + undrawn.map(_ => true))}: {reason}"
}
