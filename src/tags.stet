// Leaves out the tags that --ignore names, such as Sale, from the traits that products list.
import ./products { Product }
import ./spacing { looks_blank }
import ./spelling { name_key }
import ./trait_cells { trait_separators }

spec fn is_named(name: Str, tag_lists: [Text]) -> Bool {
  any tags in tag_lists {
    any tag in tags.split_in(trait_separators) {
      not looks_blank(tag) and name_key(tag) == name_key(name)
    }
  }
}

// Each product has lost just the named tags, and is otherwise the same, in the same place.
pub spec fn lacks_only_named(after: [Product], before: [Product], tag_lists: [Text]) -> Bool {
  after.size == before.size and every index in 0..before.size {
    after[index] == Product { ..before[index], undrawn_traits: after[index].undrawn_traits }
      and after[index].undrawn_traits
        == before[index].undrawn_traits.filter(name => not is_named(name, tag_lists))
  }
}

// Each of `tag_lists` is what one --ignore was given, such as "Sale; New in".
//
// A trait that has a box is kept even if it's named. Without it, a fragile product would get the
// instruction from outside the Fragile box.
pub fn ignore_tags(edit products: [Product], tag_lists: [Text]) {
  claim lacks_only_named(products, old products, tag_lists)
  claim if tag_lists.is_empty() { products == old products }

  // No product leaves a box, or loses a trait that nobody named, such as a misspelled one.
  claim every index, before in old products {
    products[index].membership == before.membership and every name in before.undrawn_traits {
      is_named(name, tag_lists) or products[index].undrawn_traits.has(name)
    }
  }

  ignored = keys_in(tag_lists)
  if ignored.is_empty() { return }
  for edit product in products {
    proof filter_same(
      product.undrawn_traits,
      name => not ignored.has(name_key(name)),
      name => not is_named(name, tag_lists),
    )
    product.undrawn_traits.retain(name => not ignored.has(name_key(name)))
  }
}

fn keys_in(tag_lists: [Text]) -> Set<Text> {
  claim every name: Text { result.has(name_key(name)) == is_named(name, tag_lists) }

  pieces = tag_lists.flat_map(tags => tags.split_in(trait_separators))
  prove every tags in tag_lists {
    every tag in tags.split_in(trait_separators) { pieces.has(tag) }
  }

  Set.of(pieces.filter(tag => not looks_blank(tag)).map(name_key))
}
