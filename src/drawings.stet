// Reads a drawing: its traits, the regions that its outlines make, and what's typed in each.
import ./boxes { NamedBox }
import ./comments { grid_without_comment_lines }
import ./grid { Grid, Point }
import ./outlines
import ./paragraphs { instruction_in, typed_spans }
import ./refusals
import ./spans {
  Span, are_on_one_side, between_outlines, connected_groups, is_covered, is_open_cell,
}
import ./traits { Membership, Trait, is_same_name, membership_at, names_each_once, traits_of }

// A connected part of the page that no outline crosses. `at` is where its instruction starts, or
// its first cell if it's blank.
pub data Region { membership: Membership, instruction: Text?, at: Point }

// The regions are in reading order, except that the one around all the boxes comes last.
pub data Drawing { trait_names: List<Text>, regions: List<Region> }

pub fn read(text: Str) -> Drawing {
  grid = grid_without_comment_lines(text)
  boxes = outlines.find_boxes(grid) catch broken {
    fail refusals.for_broken_outline(text, grid, broken)
  }

  spans = between_outlines(grid, boxes)
  if refusals.for_whole_outlines(text, grid, boxes, spans) is some(mistake) { fail mistake }

  // The first span is the margin above the page, which no box can reach. So the first area is the
  // one around all the boxes.
  var areas = connected_groups(spans)
  surroundings = areas.remove(0)
  areas.push(surroundings)
  read_regions(grid, boxes, areas)
}

// Whether `membership` has exactly the traits whose boxes are drawn around the point.
spec fn is_membership_at(
  membership: Membership,
  names: [Text],
  boxes: [NamedBox],
  at: Point,
) -> Bool {
  membership.size == names.size and every index in 0..names.size {
    membership[index]
      == any box in boxes { is_same_name(box.name, names[index]) and box.contains(at) }
  }
}

spec fn is_undivided(area: [Span], boxes: [NamedBox]) -> Bool {
  area.size > 0 and every span in area {
    every box in boxes {
      span.is_clear_of(box) and are_on_one_side(span, area[0], box)
    }
  }
}

// Makes a region of each area.
fn read_regions(grid: Grid, boxes: [NamedBox], areas: [List<Span>]) -> Drawing {
  // No outline runs through an area, and every cell that isn't on an outline is in one.
  proved require every area in areas { is_undivided(area, boxes) }
  proved require every at: Point {
    if is_open_cell(grid, boxes, at) {
      any area in areas { is_covered(area, at) }
    }
  }

  claim names_each_once(result.trait_names, boxes)

  // Every cell of a region is inside a box for each of the region's traits, and inside no other.
  claim result.regions.size == areas.size and every index in 0..areas.size {
    every at: Point {
      if is_covered(areas[index], at) {
        is_membership_at(result.regions[index].membership, result.trait_names, boxes, at)
      }
    }
  }

  traits = traits_of(boxes)
  Drawing {
    trait_names: traits.map(each => each.name),
    regions: areas.map(area => read_region(grid, boxes, traits, area)),
  }
}

fn read_region(grid: Grid, boxes: [NamedBox], traits: [Trait], area: [Span]) -> Region {
  claim result.membership == membership_at(traits, area[0].first_point())

  membership = membership_at(traits, area[0].first_point())
  typed = typed_spans(grid, boxes, area)
  first = typed.first()
    else return Region { membership, instruction: none, at: area[0].first_point() }

  Region { membership, instruction: instruction_in(grid, typed), at: first.start_of_text(grid) }
}
