// The traits that a drawing's boxes stand for. Boxes with the same name stand for one trait.
import ./boxes { NamedBox }
import ./grid { Point }
import ./spelling { name_key }

pub data Trait { name: Text, boxes: List<NamedBox> }

// For each of a drawing's traits in turn, whether a region or a product has it.
pub type Membership = List<Bool>

pub spec fn is_same_name(one: Str, other: Str) -> Bool { name_key(one) == name_key(other) }

// Each box has one of the names, each name is a box's, and no name is there twice.
pub spec fn names_each_once(names: [Text], boxes: [NamedBox]) -> Bool {
  (every box in boxes {
    any name in names { is_same_name(box.name, name) }
  })
    and (every name in names {
      any box in boxes { box.name == name }
    })
    and every later in 0..names.size {
      every earlier in 0..later { not is_same_name(names[earlier], names[later]) }
    }
}

// Returns the traits in the order of their first boxes, and spelled as those are.
pub fn traits_of(boxes: [NamedBox]) -> List<Trait> {
  // A trait holds all of the boxes with its name, and no others.
  claim every each in result {
    each.boxes == boxes.filter(box => is_same_name(box.name, each.name))
  }

  claim names_each_once(result.map(each => each.name), boxes)

  by_name = boxes.group_by(box => name_key(box.name))
  by_name.map((_, same_name) => Trait { name: same_name[0].name, boxes: same_name })
}

pub fn membership_at(traits: [Trait], at: Point) -> Membership {
  // A place has a trait just when it's within all four lines of one of that trait's boxes.
  claim result.size == traits.size
  claim every index in 0..traits.size {
    result[index] == any box in traits[index].boxes {
      box.top < at.row and at.row < box.bottom and box.left < at.column and at.column < box.right
    }
  }

  traits.map(each => each.boxes.any(box => box.contains(at)))
}
