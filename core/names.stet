// A list of histories' names, in which one is found quickly however many or long they are.

import xxh
import ./ids { HistoryName }

// Hashing a name reads all of it, but comparing it with a copy that's shared doesn't. So the first
// name is never hashed, and a long one is first looked for by its ends.
pub type Names {
  pub readonly list: List<HistoryName>,
  later: Map<HistoryName, Int> = Map(),
  long_by_ends: Map<Text, Int> = Map(),
}
  claim @list.size > 0
  claim every name, at in @later { 0 < at < @list.size and @list[at] == name }
  claim every at in 1..@list.size { @list[at] != @list[0] and @later.get(@list[at]) == at }
  claim every a in 0..@list.size {
    every b in 0..a { @list[a] != @list[b] }
  }

const end_size = 128

pub fn Names.new(take first: HistoryName) -> Names {
  claim result.list == [old first]

  Names { list: [first] }
}

pub fn Names.push(edit self, name: HistoryName) {
  proved require not @list.has(name)

  claim @list == old @list + [name]

  @later[name] = @list.size
  if is_long(name.value) { @long_by_ends[ends(name.value)] = @list.size }
  @list.push(name)
}

pub fn Names.append(edit self, other: Names) {
  proved require every name in other.list { not @list.has(name) }

  claim @list == old @list + other.list

  for done, name in other.list {
    invariant @list == old @list + other.list[..done]

    @push(name)
  }
}

pub fn Names.has(self, name: HistoryName) -> Bool {
  claim result == @list.has(name)

  @find(name) is not none
}

pub fn Names.find(self, name: HistoryName) -> Int? {
  claim every at: Int {
    (result == at) == (0 <= at < @list.size and @list[at] == name)
  }

  claim (result is none) == not @list.has(name)

  if not @long_by_ends.is_empty() and is_long(name.value) {
    if @long_by_ends.get(ends(name.value)) is some(at) and @list[at] == name { return at }
  }

  if name == @list[0] { return 0 }
  @later.get(name)
}

// Returns a hash that reads only the ends of a long name.
pub fn digest(name: Str, seed: u64) -> u64 {
  if not is_long(name) { return xxh.xxh64(name, seed) }
  xxh.xxh64(ends(name), seed)
}

fn is_long(name: Str) -> Bool { name.size > 2 * end_size }

fn ends(name: Str) -> Text {
  "{name.size} {name.first_bytes(end_size)}{name.last_bytes(end_size)}"
}
