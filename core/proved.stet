// Laws about several calls. Nothing imports this file, which is only here for its proofs.

import ./entry
import ./field { Single }
import ./paths
import ./rules
import ./value { Value }

// Whatever a control is given to hold reads back as the same value.
pub fn reads_back(kind: Single, value: Value) -> Bool {
  // That's proved of each field of a Form.
  proved require rules.is_valid_single(kind)

  claim result

  held = entry.of_value(kind, value) catch _ { return true }
  back = entry.to_value(kind, held) catch _ { return false }
  back == value
}

// Two fields have the same name only if they have the same key in the same group.
pub proof fn names_are_distinct(group: Str, key: Str, other_group: Str, other_key: Str) {
  require paths.is_key(key) and paths.is_key(other_key)
  require not group.is_empty() and not other_group.is_empty()

  claim if paths.child(group, key) == paths.child(other_group, other_key) {
    group == other_group and key == other_key
  }
}
