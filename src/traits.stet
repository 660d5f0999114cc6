// The traits that a drawing's boxes stand for. Boxes with the same name stand for one trait.
import unicode
import ./boxes { NamedBox }
import ./grid { Point }

pub data Trait { name: Text, boxes: List<NamedBox> }

// For each of a drawing's traits in turn, whether a region or a product has it.
pub type Membership = List<Bool>

// Returns the traits in the order of their first boxes, and spelled as those are.
pub fn traits_of(boxes: [NamedBox]) -> List<Trait> {
  by_name = boxes.group_by(box => unicode.name_key(box.name))
  by_name.map((_, same_name) => Trait { name: same_name[0].name, boxes: same_name })
}

pub fn membership_at(traits: [Trait], at: Point) -> Membership {
  // A place has a trait just when it's within all four lines of one of that trait's boxes.
  claim result.size == traits.size
  claim every index in 0..traits.size {
    result[index] == any box in traits[index].boxes {
      box.top < at.row and at.row < box.bottom and box.left < at.column and at.column < box.right
    }
  }

  traits.map(each => each.boxes.any(box => box.contains(at)))
}
