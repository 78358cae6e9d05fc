// The corners that simplifying has yet to try, grouped by the sizes of their triangles.
import ./contact { Triangle }
import ./space { offset }

pub const scale_count = 65

// The number of bits in the longest side of the box around a triangle.
pub type Scale = Int where 0 <= it < scale_count

pub fn scale_of(triangle: Triangle) -> Scale {
  bounds = triangle.bounds()
  extent = offset(bounds.low, bounds.high)
  u64(max(extent.x, max(extent.y, extent.z))).bit_width()
}

pub type Agenda {
  pub readonly corner_count: Size,
  // The scale of the next round.
  pub readonly scale: Int,
  waiting: List<Set<Int>>,
}
  claim @waiting.size == scale_count and 0 <= @scale <= scale_count
  claim every smaller in 0..@scale { @waiting[smaller].size == 0 }
  claim every corners in @waiting {
    every corner in corners { 0 <= corner < @corner_count }
  }

pub fn Agenda.new(corner_count: Size) -> Agenda {
  claim result.corner_count == corner_count

  Agenda { corner_count, scale: scale_count, waiting: List.filled(scale_count, Set<Int>()) }
}

pub fn Agenda.is_done(self) -> Bool { @scale == scale_count }

pub fn Agenda.add(edit self, corner: Int, scale: Scale) {
  proved require 0 <= corner < @corner_count

  claim @corner_count == old @corner_count

  @waiting[scale].add(corner)
  @scale = min(@scale, scale)
}

// Removes the corners of the current scale, and goes on to the next.
pub fn Agenda.take_round(edit self) -> List<Int> {
  proved require not @is_done()

  claim @corner_count == old @corner_count and @scale == old @scale + 1
  claim every corner in result { 0 <= corner < @corner_count }

  corners = replace(edit @waiting[@scale], Set())
  @scale += 1
  corners.keys()
}
