// A file's attributes as claims see them: a list of names and values, in the order of the names.

pub data Label { name: Text, value: List<u8> }

pub spec fn is_ordered(labels: [Label]) -> Bool {
  every j in 0..labels.size {
    every i in 0..j { labels[i].name.less(labels[j].name) }
  }
}

pub spec fn value_in(labels: [Label], name: Str) -> List<u8>? {
  opaque

  claim (result is none) == every label in labels { label.name != name }
  claim if is_ordered(labels) {
    every label in labels {
      if label.name == name { result == label.value }
    }
  }

  if labels.find_where(label => label.name == name) is some(i) { labels[i].value } else { none }
}

// The span of the label that has a name, or else the empty span where it belongs.
pub spec fn span_of(labels: [Label], name: Str) -> (Int, Int) {
  opaque

  decreases labels.size
  claim 0 <= result.0 <= result.1 <= min(labels.size, result.0 + 1)
  claim if is_ordered(labels) {
    every i, label in labels {
      label.name.less(name) == (i < result.0) and name.less(label.name) == (i >= result.1)
    }
  }

  last = labels.last() else return (0, 0)
  if name.less(last.name) { return span_of(labels[..labels.size - 1], name) }
  (labels.size - Int(last.name == name), labels.size)
}

// The labels once a name has this value, or with none, is removed.
pub spec fn changed(labels: [Label], name: Str, value: [u8]?) -> [Label] {
  (start, end) = span_of(labels, name)
  added: [Label] = if value is some(bytes) { [Label { name, value: bytes }] } else { [] }
  labels[..start] + added + labels[end..]
}

pub proof fn a_change_affects_one_name(labels: [Label], name: Str, value: [u8]?) {
  require is_ordered(labels)

  spec after = changed(labels, name, value)
  claim is_ordered(after)
  claim value_in(after, name) == value
  claim every other: Text {
    other == name or value_in(after, other) == value_in(labels, other)
  }
}

// The list doesn't remember the order in which its labels were set.
pub proof fn the_values_decide_the_list(a: [Label], b: [Label]) {
  require is_ordered(a), is_ordered(b), every name: Text { value_in(a, name) == value_in(b, name) }
  claim a == b

  prove every label in a { b.has(label) } by { prove value_in(b, label.name) == label.value }
  prove every label in b { a.has(label) } by { prove value_in(a, label.name) == label.value }

  // They have the same members, and there's only one order for those.
  same_members_sorted(a, b, (x, y) => x.name.less(y.name))
}
