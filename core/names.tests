// Long names that differ only in the middle have the same ends.
test "names are found where a plain list has them" (words: List<(Text, Bool)>) {
  padding = "é".repeat(end_size)
  var names = Names.new(Frozen.of("{padding}{padding}")), plain = copy names.list
  for (word, is_padded) in words + words {
    name: HistoryName = Frozen.of(if is_padded { "{padding}{word}{padding}" } else { word })
    expect names.find(name) == plain.find(name)
    if not names.has(name) { names.push(name) }
    plain.push_unique(name)
  }

  expect names.list == plain
}
