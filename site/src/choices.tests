import ./rules/days { Day }
import ./rules/remedies

test "a choice that's called missing gives no day a value" (kind: Kind, span: List<Day>) {
  if span.is_empty() { return }
  for remedy in kind.remedies(span) {
    if title(kind, remedy).contains("missing") {
      expect remedies.apply(remedy, span).all(value => value.amount is none)
    }
  }
}
