// The pivots that Bareiss's method has used, in groups that haven't affected each other's rows. A
// group's minor is the determinant of its pivots' rows and columns. Each new pivot makes a group,
// which takes in those that had updated its row. row.stet says how a row uses their minors.
import ./indexes { are_below }
import ./ring { Ring }

// Once it's part of a later group, its minor is 1, since that group's minor includes it.
type Group<R: Ring> { minor: R, part_of: Int? }

// A group is known by its position.
pub type Minors<R: Ring> { groups: List<Group<R>> }
  claim every at, group in @groups {
    if group.part_of is some(later) { at < later < @groups.size }
  }

pub fn Minors.new() -> Minors<R> { Minors { groups: [] } }

pub fn Minors.size(self) -> Size { @groups.size }

// Returns the groups that these are now in, once each and in order.
pub fn Minors.current(self, groups: [Int]) -> List<Int> {
  proved require are_below(groups, @size())

  claim are_below(result, @size())

  var found = List<Int>()
  for group in groups {
    // Each step goes to a later group, so this many are enough.
    var at = group
    for _ in group..@groups.size { at = @groups[at].part_of else break }
    found.push(at)
  }

  found.sort()
  found.dedup()
  found
}

pub fn Minors.product_of(self, groups: [Int]) -> R {
  proved require are_below(groups, @size())

  var product = R.from_int(1)
  for group in groups { product = product.times(@groups[group].minor) }
  product
}

// Returns the determinant of all the groups together.
pub fn Minors.product(self) -> R {
  var product = R.from_int(1)
  for group in @groups {
    if group.part_of is none { product = product.times(group.minor) }
  }

  product
}

// Makes a group from a new pivot and the current groups that updated its row, and returns it.
pub fn Minors.join(edit self, parts: [Int], take minor: R) -> Int {
  proved require are_below(parts, @size())

  claim result == (old self).size() and @size() == result + 1

  joined = @groups.size
  @groups.push(Group { minor, part_of: none })
  for part in parts {
    @groups[part] = Group { minor: R.from_int(1), part_of: joined }
  }

  joined
}
