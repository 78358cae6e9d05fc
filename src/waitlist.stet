// Which corners wait on which edge. A blocked corner isn't tried again until it changes, or the
// edge that's in its way does.
import ./indexes { are_below }
import ./strands { Strands }

pub type Waitlist {
  pub readonly corner_count: Size,
  // For each edge, the corners that it was found in the way of.
  blocked_by: List<List<Int>>,
}
  claim @blocked_by.size == @corner_count
  claim every corners in @blocked_by { are_below(corners, @corner_count) }
  claim every method { @corner_count == old @corner_count }

pub fn Waitlist.new(corner_count: Size) -> Waitlist {
  claim result.corner_count == corner_count

  Waitlist { corner_count, blocked_by: List.filled(corner_count, List<Int>()) }
}

pub fn Waitlist.add(edit self, corner: Int, obstacle: Int) {
  proved require 0 <= corner < @corner_count and 0 <= obstacle < @corner_count

  @blocked_by[obstacle].push(corner)
}

// Lists the corners to try again after a cut that's about to be made: the two that it changes, and
// those that were waiting on either of its edges, which now stop waiting.
pub fn Waitlist.take_affected(edit self, strands: Strands, corner: Int) -> List<Int> {
  proved require strands.edges.size == @corner_count and 0 <= corner < @corner_count

  claim are_below(result, @corner_count)

  var affected: List<Int> = [strands.previous[corner], corner]
  affected.append(replace(edit @blocked_by[corner], []))
  affected.append(replace(edit @blocked_by[strands.edges[corner].next], []))
  affected
}
