// The order of the ticks in a list of choices.

import ./claims/sent

// Those that stay ticked come first, in the order that they `had`, and the new ones follow.
pub fn in_order(had: [Text], ticked: Set<Text>) -> Set<Text> {
  claim result.keys() == sent.in_order(had, ticked.keys())

  // Whatever order is sent, it can't add a choice or lose one.
  claim every code: Text { result.has(code) == ticked.has(code) }

  spec boxes = ticked.keys()
  var codes = Set<Text>()
  codes.reserve(ticked.size)
  for at, code in had {
    invariant codes.keys() == sent.without_repeats(had[..at]).filter(each => boxes.has(each))
    invariant every each: Text {
      codes.has(each) == (had[..at].has(each) and ticked.has(each))
    }

    if ticked.has(code) { codes.add(code) }
  }

  spec kept = codes.keys()
  for at in 0..ticked.size {
    invariant codes.keys() == kept + boxes[..at].filter(each => not had.has(each))
    invariant every each: Text {
      codes.has(each) == ((had.has(each) and ticked.has(each)) or boxes[..at].has(each))
    }

    codes.add(ticked.key_at(at))
  }

  codes
}
