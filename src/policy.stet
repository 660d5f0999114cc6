// Decides what a drawing says about each combination of traits.
import ./drawings { Region }
import ./spelling { instruction_key }
import ./traits { Membership }

pub type Verdict = assigned(Text) | conflicted | uncovered

// Returns "" for a product that isn't assigned.
pub fn Verdict.instruction(self) -> Text {
  if self is :assigned(instruction) { instruction } else { "" }
}

// What each verdict means. No two of these can hold at once.
pub spec fn is_right(verdict: Verdict, regions: [Region], membership: Membership) -> Bool {
  match verdict {
    :assigned(instruction) => (any region in regions {
      region.membership == membership and region.instruction == instruction
    }) and not has_contradiction(regions, membership)
    :conflicted => has_contradiction(regions, membership)
    :uncovered => every region in regions {
      if region.membership == membership { region.instruction is none }
    }
  }
}

pub spec fn has_contradiction(regions: [Region], membership: Membership) -> Bool {
  any one in regions {
    any other in regions {
      one.membership == membership and other.membership == membership and disagree(one, other)
    }
  }
}

spec fn disagree(one: Region, other: Region) -> Bool {
  one.instruction is some(a)
    and other.instruction is some(b)
    and instruction_key(a) != instruction_key(b)
}

// All the regions that have one membership, and what they come to.
pub data Rule { regions: List<Region>, verdict: Verdict }

// Returns a rule for each membership that's drawn, in the order of the regions.
pub fn rules_of(regions: [Region]) -> Map<Membership, Rule> {
  claim every region in regions { result.has(region.membership) }
  claim every membership, rule in result { is_right(rule.verdict, regions, membership) }
  claim every membership, rule in result {
    rule.regions == regions.filter(region => region.membership == membership)
  }

  var rules = Map<Membership, Rule>()
  for membership, alike in regions.group_by(region => region.membership) {
    verdict = verdict_of(alike)
    prove every region in alike { region.membership == membership and regions.has(region) }
    prove every region in regions {
      if region.membership == membership { alike.has(region) }
    }

    rules[membership] = Rule { regions: alike, verdict }
  }

  rules
}

fn verdict_of(alike: [Region]) -> Verdict {
  claim if result is :assigned(text) {
    any region in alike { region.instruction == text }
  }

  claim (result is :conflicted) == any one in alike {
    any other in alike { disagree(one, other) }
  }

  claim if result is :uncovered {
    every region in alike { region.instruction is none }
  }

  instructions = alike.filter_map(region => region.instruction)
  first = instructions.first() else return :uncovered
  if instructions.all(each => instruction_key(each) == instruction_key(first)) {
    :assigned(first)
  } else {
    :conflicted
  }
}
