// Puts `id` just before another, or last if `before` is none. Returns none if either has gone.
pub fn moved(ids: [Text], id: Str, before: Text?) -> List<Text>? {
  claim if result is some(reordered) { is_permutation(reordered, ids) }

  var order: List<Text> = ids
  taken = order.remove(try ids.find(id))
  at = if before is some(next) { try order.find(next) } else { order.size }
  order.insert(at, taken)
  order
}

expect moved(["a", "b", "c"], "c", "b") == ["a", "c", "b"]
expect moved(["a", "b", "c"], "a", none) == ["b", "c", "a"]
expect moved(["a", "b"], "a", "gone") is none
expect moved(["a", "b"], "gone", none) is none
