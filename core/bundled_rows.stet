// Rows of positions, in which a list that many rows have is stored once, as a *bundle*. Those rows
// then have one item that stands for the whole list.

import ./rows { Rows }

pub type Item = position(Int) | bundle(Int)

// An item is stored as one number, which is negative for a bundle. No other file relies on that.
pub fn Item.of(stored: Int) -> Item {
  if stored >= 0 { :position(stored) } else { :bundle(-1 - stored) }
}

fn stored_bundle(bundle: Size) -> Int { -1 - bundle }

// `rows` has stored items, and `bundles` has only positions.
pub type BundledRows { pub readonly rows: Rows, pub readonly bundles: Rows }
  claim every at: Int, stored: Int {
    if @rows.has(at, stored) { stored >= -@bundles.size() }
  }

// Takes rows of positions, and bundles none of them.
pub fn BundledRows.new(take rows: Rows) -> BundledRows {
  proved require every at: Int, position: Int {
    if rows.has(at, position) { position >= 0 }
  }

  claim identical(result.rows, old rows) and result.is_unmixed()
  claim result.bundles.size() == 0 and result.bundles.item_count() == 0
  claim every at: Int, position: Int { result.has(at, position) == (old rows).has(at, position) }
  claim every at in 0..result.size() { result.row(at) == (old rows).row(at) }

  BundledRows { rows, bundles: Rows.new() }
}

// Starts with some bundles, and no rows.
pub fn BundledRows.with_bundles(take bundles: Rows) -> BundledRows {
  BundledRows { rows: Rows.new(), bundles }
}

pub fn BundledRows.push(edit self, positions: [Int]) {
  claim @adds_row(old self, positions)

  if positions.any(position => position < 0) { panic("a position is never negative") }
  @rows.push(positions)
}

// Adds a row that has all of a bundle's positions.
pub fn BundledRows.push_bundle(edit self, bundle: Size) {
  require bundle < @bundles.size()

  claim @adds_row(old self, @bundles.row(bundle))

  @rows.push([stored_bundle(bundle)])
}

pub fn BundledRows.size(self) -> Size { @rows.size() }

// Counts the items of the rows and of the bundles.
pub fn BundledRows.item_count(self) -> Int { @rows.item_count() + @bundles.item_count() }

// Returns the positions of a row that was pushed. A row of an inverse may mix positions and
// bundles, and has to be read by `gather`.
pub fn BundledRows.row(self, at: Int) -> [Int] {
  require 0 <= at < @size()

  row = @rows.row(at)
  if row is [only] and Item.of(only) is :bundle(bundle) { @bundles.row(bundle) } else { row }
}

// Returns every position of the chosen rows, in ascending order and without repeats. It goes
// through a bundle only once.
pub fn BundledRows.gather(self, chosen: [Int]) -> List<Int> {
  require every at in chosen { 0 <= at < @size() }

  claim every position: Int {
    result.has(position) == any at in chosen { @has(at, position) }
  }

  claim if @is_unmixed() { result.size <= @total_size(chosen) }

  var found = List<Int>(), opened = Set<Int>()
  for done, at in chosen {
    invariant @has_opened(found, opened)
    invariant if @is_unmixed() { found.size <= @total_size(chosen[..done]) }
    invariant every position: Int {
      found.has(position) == any earlier in chosen[..done] { @has(earlier, position) }
    }

    @add_row(edit found, edit opened, at)
  }

  found.sort()
  found.dedup()
  found
}

// `opened` has the bundles whose positions have all been found already.
fn BundledRows.add_row(self, edit found: List<Int>, edit opened: Set<Int>, at: Int) {
  require 0 <= at < @size()
  proved require @has_opened(found, opened)

  claim @has_opened(found, opened)
  claim if @is_unmixed() { found.size <= old found.size + @row(at).size }
  claim every position: Int {
    found.has(position) == ((old found).has(position) or @has(at, position))
  }

  row = @rows.row(at)
  for done, stored in row {
    invariant @has_opened(found, opened)
    invariant every position: Int {
      found.has(position)
        == ((old found).has(position) or any other in row[..done] { @stands_for(other, position) })
    }

    invariant if @is_unmixed() {
      found.size <= old found.size + if done == row.size { @row(at).size } else { done }
    }

    match Item.of(stored) {
      :position(position) => found.push(position)
      :bundle(bundle) => if opened.add(bundle) { found.extend(@bundles.row(bundle)) }
    }
  }
}

// Returns `size` rows, in which row n has the positions of the rows here that have n. Each bundle
// becomes one of the rows that had it, so the inverse has as many items.
pub fn BundledRows.inverted(self, size: Size) -> BundledRows {
  claim result.size() == size and result.bundles.size() == @bundles.size()
  claim every at: Int, position: Int { result.has(position, at) == @has(at, position) }

  var rows = @bundles_by_position(size), bundles = List.filled(@bundles.size(), List<Int>())
  for at in 0..@size() {
    row = @rows.row(at)
    for done, stored in row {
      invariant rows.size == size and bundles.size == @bundles.size()
      invariant every position: Int, other: Int {
        (0 <= position < size and rows[position].has(other))
          == if other < 0 {
            @bundles.has(-1 - other, position)
          } else {
            position >= 0 and @is_behind(other, position, at, done)
          }
      }

      invariant every bundle: Int, other: Int {
        (0 <= bundle < bundles.size and bundles[bundle].has(other))
          == (bundle >= 0 and @is_behind(other, -1 - bundle, at, done))
      }

      match Item.of(stored) {
        :position(position) => rows[position].push(at)
        :bundle(bundle) => bundles[bundle].push(at)
      }
    }
  }

  inverse = BundledRows { rows: Rows.of(rows), bundles: Rows.of(bundles) }
  proof inverse_has_the_same(self, inverse)
  inverse
}

// Returns, for each position, the stored items of the bundles that have it.
fn BundledRows.bundles_by_position(self, size: Size) -> List<List<Int>> {
  claim result.size == size
  claim every position: Int, stored: Int {
    (0 <= position < size and result[position].has(stored)) == @bundles.has(-1 - stored, position)
  }

  var lists = List.filled(size, List<Int>())
  for bundle in 0..@bundles.size() {
    row = @bundles.row(bundle)
    for done, position in row {
      invariant lists.size == size and every other: Int, stored: Int {
        (0 <= other < size and lists[other].has(stored))
          == ((-1 - stored < bundle and @bundles.has(-1 - stored, other))
            or (-1 - stored == bundle and row[..done].has(other)))
      }

      lists[position].push(stored_bundle(bundle))
    }
  }

  lists
}

// Whether there's such a row, and it has that position, by itself or in a bundle.
pub spec fn BundledRows.has(self, at: Int, position: Int) -> Bool {
  any stored: Int { @rows.has(at, stored) and @stands_for(stored, position) }
}

// Whether a stored item is that position, or a bundle that has it.
pub spec fn BundledRows.stands_for(self, stored: Int, position: Int) -> Bool {
  if stored >= 0 { stored == position } else { @bundles.has(-1 - stored, position) }
}

// Whether each row that has a bundle has no other item.
pub spec fn BundledRows.is_unmixed(self) -> Bool {
  every at: Int, stored: Int {
    if @rows.has(at, stored) and stored < 0 { @rows.row(at).size == 1 }
  }
}

// How many positions the chosen rows have, with their repeats.
pub spec fn BundledRows.total_size(self, chosen: [Int]) -> Int {
  chosen.sum(at => if 0 <= at < @size() { @row(at).size } else { 0 })
}

// Whether these rows are those, and then one more that has these positions.
pub spec fn BundledRows.adds_row(self, before: BundledRows, positions: [Int]) -> Bool {
  @size() == before.size() + 1
    and identical(@bundles, before.bundles)
    and (if before.is_unmixed() { @is_unmixed() })
    and @row(before.size()) == positions
    and (every at in 0..before.size() { @row(at) == before.row(at) })
    and every at: Int, position: Int {
      @has(at, position)
        == (before.has(at, position) or (at == before.size() and positions.has(position)))
    }
}

spec fn BundledRows.has_opened(self, found: [Int], opened: Set<Int>) -> Bool {
  every bundle in opened {
    every position: Int {
      if @bundles.has(bundle, position) { found.has(position) }
    }
  }
}

// Whether a row has a stored item, which comes before item `done` of row `last`.
spec fn BundledRows.is_behind(self, at: Int, stored: Int, last: Int, done: Int) -> Bool {
  (at < last and @rows.has(at, stored))
    or (at == last
      and 0 <= at < @size()
      and 0 <= done <= @rows.row(at).size
      and @rows.row(at)[..done].has(stored))
}

proof fn inverse_has_the_same(a: BundledRows, b: BundledRows) {
  require every position: Int, other: Int {
    b.rows.has(position, other)
      == if other < 0 {
        a.bundles.has(-1 - other, position)
      } else {
        position >= 0 and a.rows.has(other, position)
      }
  }

  require every bundle: Int, at: Int {
    b.bundles.has(bundle, at) == (bundle >= 0 and a.rows.has(at, -1 - bundle))
  }

  claim every at: Int, position: Int { b.has(position, at) == a.has(at, position) }
}
