// Works out what --csv writes in each product's handling columns.
import printf
import ./audit { Outcome, outcomes_in_order }
import ./drawings { Drawing }
import ./handling { Handling }
import ./policy { Verdict }
import ./product_groups { TraitsKey, explain, traits_key }
import ./products { Product }

spec fn shows_verdict(handling: Handling, verdict: Verdict) -> Bool {
  match verdict {
    :assigned(instruction) => handling.status == "assigned"
      and handling.instruction == instruction
      and handling.reason == ""
    :conflicted => handling.status == "conflicted" and handling.instruction == ""
    :uncovered => handling.status == "uncovered" and handling.instruction == ""
  }
}

// Returns what each product's handling columns should hold, in the list's order.
pub fn handlings_of(drawing: Drawing, products: [Product]) -> List<Handling> {
  spec outcomes = outcomes_in_order(drawing.regions, products)
  claim result.size == products.size
    and every index in 0..products.size { shows_verdict(result[index], outcomes[index].verdict) }

  // Whatever a product was given before, all that it can be given now is typed for its own traits.
  claim every index in 0..products.size {
    result[index].instruction == "" or any region in drawing.regions {
      region.membership == products[index].membership
        and region.instruction == result[index].instruction
    }
  }

  var headings = Map<TraitsKey, Text>(), handlings = List<Handling>()
  for outcome in outcomes_in_order(drawing.regions, products) {
    handlings.push(match outcome.verdict {
      :assigned(instruction) => Handling { status: "assigned", instruction }
      :conflicted => Handling {
        status: "conflicted",
        reason: heading_of(drawing, outcome, edit headings),
      }
      :uncovered => Handling {
        status: "uncovered",
        reason: heading_of(drawing, outcome, edit headings),
      }
    })
  }

  handlings
}

// Returns the heading that the product has in the report, where its group's first product words it.
fn heading_of(drawing: Drawing, outcome: Outcome, edit earlier: Map<TraitsKey, Text>) -> Text {
  earlier.get_or_insert_by(traits_key(outcome.product), () => {
    printf.replace_control_chars(explain(drawing, outcome))
  })
}
