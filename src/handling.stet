// The columns of a list that say how each product is handled.

pub table HandlingColumn | heading: Str {
  status                 | "handling status"
  instruction            | "handling instruction"
  reason                 | "handling reason"
}
