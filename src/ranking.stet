// The corners that simplifying to a target has yet to try, in order of their triangles' areas.
import ./contact { Triangle }
import ./exact { Number, squared_area }
import ./space { offset }

// `vertex` is the position of the edge that starts at the corner's vertex. Edges are listed loop by
// loop, in the caller's order, so the lower position wins a tie.
type Entry { squared_area: Number, vertex: Int, corner: Int }

// A heap can't change an entry, so it also holds old ones. Only those in `current` count.
pub type Ranking { pub readonly corner_count: Size, heap: Heap<Entry>, current: List<Entry?> }
  claim @current.size == @corner_count
  claim every entry in @heap.items() { 0 <= entry.corner < @corner_count }

pub fn Ranking.entry_count(self) -> Size { @heap.size }

pub fn Ranking.new(corner_count: Size) -> Ranking {
  claim result.corner_count == corner_count

  Ranking { corner_count, heap: Heap(), current: List.filled(corner_count, none) }
}

// If the corner is already waiting, this moves it to its new place.
pub fn Ranking.add(edit self, corner: Int, vertex: Int, triangle: Triangle) {
  proved require 0 <= corner < @corner_count

  claim @corner_count == old @corner_count

  Triangle { a, b, c } = triangle
  entry = Entry { squared_area: squared_area(offset(a, b), offset(a, c)), vertex, corner }
  @current[corner] = entry
  @heap.push(entry, goes_before)
}

pub fn Ranking.take_smallest(edit self) -> Int? {
  claim @corner_count == old @corner_count
  claim if result is some(corner) {
    0 <= corner < @corner_count and @entry_count() < (old self).entry_count()
  }

  while @heap.pop(goes_before) is some(entry) {
    decreases @heap.size

    if @current[entry.corner] == entry {
      @current[entry.corner] = none
      return entry.corner
    }
  }

  none
}

fn goes_before(first: Entry, second: Entry) -> Bool {
  order = first.squared_area.compare(second.squared_area)
  order < 0 or (order == 0 and first.vertex < second.vertex)
}
