test "sets and their copies agree with plain ones" (steps: List<(u8, Bool, Bool)>) {
  var sets = [IdSet.new(), IdSet.new()], plain = [Set<Int>(), Set<Int>()]
  for (number, is_second, is_union) in steps {
    at = if is_second { 1 } else { 0 }
    if is_union {
      sets[at].add_all(sets[1 - at])
      plain[at].add_all(plain[1 - at])
    } else {
      sets[at].add(Id { tree: 0, position: Int(number), history: Frozen.of("main.md") })
      plain[at].add(Int(number))
    }

    for which, set in sets {
      expect set.list().map(id => id.position) == plain[which].keys().sorted()
      expect set.is_empty() == plain[which].is_empty()
    }
  }
}
