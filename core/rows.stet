// Lists of numbers that are packed end to end. A history has a short list for every node, and a
// List for each would take several times the memory.

pub type Rows { ends: List<Size> = [], items: List<Int> = [] }
  claim every end in @ends { end <= @items.size }
  claim every at in 1..@ends.size { @ends[at - 1] <= @ends[at] }
  claim (@ends.last() else 0) == @items.size

pub fn Rows.new() -> Rows {
  claim result.size() == 0 and result.item_count() == 0

  Rows {}
}

pub fn Rows.of(lists: [List<Int>]) -> Rows {
  claim result.size() == lists.size
  claim every at: Int, item: Int {
    result.has(at, item) == (0 <= at < lists.size and lists[at].has(item))
  }

  var rows = Rows.new()
  for done, list in lists {
    invariant rows.size() == done

    rows.push(list)
  }

  rows
}

pub fn Rows.size(self) -> Size { @ends.size }

pub fn Rows.item_count(self) -> Size { @items.size }

pub fn Rows.row(self, at: Int) -> [Int] {
  require 0 <= at < @size()

  start = if at == 0 { 0 } else { @ends[at - 1] }
  @items[start..@ends[at]]
}

pub fn Rows.push(edit self, row: [Int]) {
  claim @size() == (old self).size() + 1
  claim @item_count() == (old self).item_count() + row.size
  claim @row(@size() - 1) == row
  claim every at in 0..(old self).size() { @row(at) == (old self).row(at) }

  claim every at: Int, item: Int {
    @has(at, item) == ((old self).has(at, item) or (at == (old self).size() and row.has(item)))
  }

  @items.extend(row)
  @ends.push(@items.size)
}

// Returns every item of the chosen rows, in ascending order and without repeats.
pub fn Rows.gather(self, chosen: [Int]) -> List<Int> {
  require every at in chosen { 0 <= at < @size() }

  claim every item: Int {
    result.has(item) == any at in chosen { @has(at, item) }
  }

  claim every at in chosen { @row(at).is_empty() or result.size > 0 }
  claim result.size <= @total_size(chosen)

  var items = List<Int>()
  for done, at in chosen {
    invariant items.size == @total_size(chosen[..done])

    items.extend(@row(at))
  }

  items.sort()
  items.dedup()
  items
}

// Returns `size` rows, in which row n lists the positions of the rows here that have n.
pub fn Rows.inverted(self, size: Size) -> Rows {
  claim result.size() == size
  claim every at: Int, item: Int { result.has(item, at) == @has(at, item) }

  var lists = List.filled(size, List<Int>())
  for at in 0..@size() {
    row = @row(at)
    for done, item in row {
      invariant every a: Int, b: Int {
        ((a < at and @has(a, b)) or (a == at and row[..done].has(b)))
          == (0 <= b < lists.size and lists[b].has(a))
      }

      lists[item].push(at)
    }
  }

  Rows.of(lists)
}

// Whether there's a row at that position, and it has that item.
pub spec fn Rows.has(self, at: Int, item: Int) -> Bool {
  opaque

  claim if result { 0 <= at < @size() }

  0 <= at < @size() and @row(at).has(item)
}

// How many items the chosen rows have, with their repeats.
pub spec fn Rows.total_size(self, chosen: [Int]) -> Int {
  chosen.sum(at => if 0 <= at < @size() { @row(at).size } else { 0 })
}
