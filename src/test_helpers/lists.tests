// Reads a product list, for a drawing whose boxes are Fragile and Imported.
import ../products { ProductList }

pub fn read_list(text: Str) -> ProductList { products.read(text, ["Fragile", "Imported"]) }

pub fn mistake_in_list(text: Str) -> Text {
  _ = read_list(text) catch e { return "{e.line}: {e.message}" }
  "no mistake"
}
