// Splits a cell of the traits column, such as "Fragile; Books, rare", into the traits that it
// lists.
import ./list_rows { BadList }
import ./spacing { single_spaced }
import ./spelling { name_key }

pub const trait_separators = ascii_set(";,|")

// `max_separators` is the most that one name has in it, as "Books, rare" has one.
pub type DrawnTraits { pub readonly keys: List<Text>, max_separators: Int }

pub fn DrawnTraits.new(names: [Text]) -> DrawnTraits {
  DrawnTraits {
    keys: names.map(name_key),
    max_separators: names.map(name => name.split_in(trait_separators).size - 1).max() else 0,
  }
}

// Returns the traits in a cell, by their keys.
pub fn DrawnTraits.listed_in(self, cell: Str, line: Int) -> Map<Text, Text> {
  var listed = Map<Text, Text>(), start = 0
  while start < cell.size {
    end = @end_of_name(cell, start)
    name = single_spaced(cell[start..end])
    if @could_be_several(name) {
      fail BadList {
        line,
        message: "\"{name}\" could be one trait or several; use a column for each box",
      }
    }

    if not name.is_empty() { listed[name_key(name)] = name }
    start = end + 1
  }

  listed
}

// A name ends at the next separator, unless a box's name runs on through it.
fn DrawnTraits.end_of_name(self, cell: Str, start: Int) -> Int {
  var end = next_separator(cell, start), further = end
  for _ in 0..@max_separators {
    if further == cell.size { break }
    further = next_separator(cell, further + 1)
    if @keys.has(name_key(cell[start..further])) { end = further }
  }

  end
}

fn next_separator(cell: Str, start: Int) -> Int {
  cell[start..].find_in(trait_separators).map(at => start + at) else cell.size
}

fn DrawnTraits.could_be_several(self, name: Str) -> Bool {
  name.find_in(trait_separators) is not none
    and name.split_in(trait_separators).all(piece => @keys.has(name_key(piece)))
}
