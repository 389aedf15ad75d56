// Gathers the cells that moved into patches of wall, roof or floor.
import graph { UnionFind }
import ./grid { Layout }
import ./movement { Compared }

// Sweeps and directions may be sparser than the grid, so a patch carries on across cells that
// weren't compared, up to this distance and this angle.
const max_join_distance = 5000
const max_join_angle = 2000

// Neighboring cells that moved the same way, by row.
pub type Patch<T> = List<T> where it.size > 0

// `pairs` has to be in order of row and then sector. The patches come in order of their first
// pairs.
pub fn find<T: Compared>(pairs: [T], layout: any Layout, tolerance: Size) -> List<Patch<T>> {
  // Every pair that moved is in a patch.
  claim every pair in pairs {
    if pair.verdict(tolerance).is_movement() { result.any(patch => patch.has(pair)) }
  }

  // A patch holds nothing else, and all of it moved the same way.
  claim every patch in result {
    every pair in patch {
      pairs.has(pair)
        and pair.verdict(tolerance).is_movement()
        and pair.verdict(tolerance) == patch[0].verdict(tolerance)
    }
  }

  var joined = UnionFind.new()
  for (a, b) in adjacent(pairs, layout) {
    if pairs[a].verdict(tolerance) == pairs[b].verdict(tolerance) { _ = joined.union(a, b) }
  }

  var by_root = Map<Size, List<T>>()
  for index, pair in pairs {
    invariant joins_alike(joined, pairs, tolerance)
    invariant every done in pairs[..index] {
      if done.verdict(tolerance).is_movement() {
        any _, members in by_root { members.has(done) }
      }
    }

    invariant every root, members in by_root {
      root < pairs.size and every member in members {
        pairs.has(member)
          and member.verdict(tolerance).is_movement()
          and member.verdict(tolerance) == pairs[root].verdict(tolerance)
      }
    }

    if pair.verdict(tolerance).is_movement() {
      by_root.get_or_insert(joined.find(index), []).push(pair)
    }
  }

  by_root.values().map(members => Patch.of(members) else panic("each list got a member"))
}

spec fn joins_alike<T: Compared>(joined: UnionFind, pairs: [T], tolerance: Size) -> Bool {
  every index, pair in pairs {
    root = joined.smallest_in_set(index)
    0 <= root < pairs.size and pairs[root].verdict(tolerance) == pair.verdict(tolerance)
  }
}

// Returns the positions of every two pairs that are next to each other.
fn adjacent<T: Compared>(pairs: [T], layout: any Layout) -> List<(Size, Size)> {
  var found = List<(Size, Size)>(), last_in_sector = List<Size?>.filled(layout.sector_count(), none)
  var first_in_row = 0
  for index, pair in pairs {
    if last_in_sector[pair.sector()] is some(above) {
      steps = pair.row() - pairs[above].row()
      if steps == 1 or steps * layout.row_spacing() <= max_join_distance {
        found.push((above, index))
      }
    }

    last_in_sector[pair.sector()] = index

    // Past north, the last pair of a row meets the first.
    if pair.row() != pairs[first_in_row].row() { first_in_row = index }
    next = if pairs.get(index + 1)?.row() == pair.row() { index + 1 } else { first_in_row }
    sectors = (pairs[next].sector() - pair.sector()).floor_mod(layout.sector_count())
    if sectors == 1 or layout.bearing(sectors) <= max_join_angle { found.push((index, next)) }
  }

  found
}

// Returns the first and last rows of a patch.
pub fn rows<T: Compared>(patch: Patch<T>) -> (Int, Int) {
  claim every pair in patch { result.0 <= pair.row() <= result.1 }
  claim patch.any(pair => pair.row() == result.0) and patch.any(pair => pair.row() == result.1)

  var first = patch[0].row(), last = first
  for pair in patch {
    (first, last) = (min(first, pair.row()), max(last, pair.row()))
  }

  (first, last)
}

// Going clockwise from `first` to `last`, you pass this sector.
pub spec fn is_on_arc(sector: Int, first: Int, last: Int) -> Bool {
  if first <= last { first <= sector <= last } else { sector >= first or sector <= last }
}

// Returns the first and last sectors of the shortest clockwise arc that holds a patch, or none if
// it goes all the way around.
pub fn arc<T: Compared>(patch: Patch<T>, layout: any Layout) -> (Size, Size)? {
  claim if result is some((first, last)) {
    patch.all(pair => is_on_arc(pair.sector(), first, last))
      and patch.any(pair => pair.sector() == first)
      and patch.any(pair => pair.sector() == last)
  }

  var sectors = patch.map(pair => pair.sector()).sorted()
  sectors.dedup()
  if sectors.size == layout.sector_count() { return none }

  // The arc is what the widest stretch without a pair leaves.
  var first = sectors[0], last = sectors[sectors.size - 1]
  var widest = first + layout.sector_count() - last
  for index in 1..sectors.size {
    stretch = sectors[index] - sectors[index - 1]
    if stretch > widest {
      (first, last, widest) = (sectors[index], sectors[index - 1], stretch)
    }
  }

  (first, last)
}

pub fn largest_shift<T: Compared>(patch: Patch<T>) -> T {
  claim patch.has(result) and every pair in patch { pair.shift().abs() <= result.shift().abs() }

  patch.max_by(pair => pair.shift().abs()) else panic("a patch isn't empty")
}
