// Leaves out the tags that --ignore names, such as Sale, from the traits that products list.
import ./products { Product, trait_separators }
import ./spelling { key_of, looks_blank }

// Each of `tag_lists` is what one --ignore was given, such as "Sale; New in".
//
// A trait that has a box is kept even if it's named. Without it, a fragile product would get the
// instruction from outside the Fragile box.
pub fn ignore_tags(edit products: [Product], tag_lists: [Text]) {
  ignored = keys_in(tag_lists)
  if ignored.is_empty() { return }
  for edit product in products {
    product.undrawn_traits.retain(name => not ignored.has(key_of(name)))
  }
}

fn keys_in(tag_lists: [Text]) -> Set<Text> {
  var keys = Set<Text>()
  for tags in tag_lists {
    for tag in tags.split_in(trait_separators) {
      if not looks_blank(tag) { keys.add(key_of(tag)) }
    }
  }

  keys
}
