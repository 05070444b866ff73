// Returns `order` with `id` moved to just before another, or else to the end.
pub fn moved(order: [Text], id: Str, before: Text?) -> List<Text> {
  var others = order.filter(other => other != id)
  others.insert(others.find_where(other => before == other) else others.size, id)
  others
}
