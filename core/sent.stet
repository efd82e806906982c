// The terms in which claims speak of a submission's pairs. None of this is ever run.

// Those that stay ticked come first, in the order that they had, and the new ones follow.
pub spec fn in_order(had: [Text], ticked: [Text]) -> [Text] {
  without_repeats(had).filter(code => ticked.has(code)) + ticked.filter(code => not had.has(code))
}

pub spec fn without_repeats(codes: [Text]) -> [Text] {
  claim every code: Text { result.has(code) == codes.has(code) }

  last = codes.last() else return []
  earlier = codes[..codes.size - 1]
  if earlier.has(last) { without_repeats(earlier) } else { without_repeats(earlier) + [last] }
}
