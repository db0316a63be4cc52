// Finds the spheres that overlap, in time proportional to their number, whatever their sizes.

import vectors { Axis, vec3 }
import ./container { Container, Point, Side }

pub data Sphere { center: Point, radius: F64 }

// Wraparound walls tile space with copies of the container. An image names one of those copies, by
// how many containers away it is along each axis.
pub data Image { x: i8 = 0, y: i8 = 0, z: i8 = 0 }

pub inline fn Image.offset(self, lengths: Point) -> Point {
  vec3(F64(@x), F64(@y), F64(@z)).times(lengths)
}

pub fn Image.opposite(self) -> Image { Image { x: -@x, y: -@y, z: -@z } }

// The first sphere overlaps this image of the second. In a small container, two spheres can meet
// through several images, and a sphere can meet itself.
pub data Pair { first: u32, second: u32, image: Image }

// Returns each pair that overlaps or touches, once. The centers have to be in the container.
pub fn overlapping(box: Container, spheres: [Sphere]) -> List<Pair> {
  cell_list = CellList(box, spheres)
  var pairs = List<Pair>()
  for at in 0..cell_list.members.size { cell_list.add_pairs_of(at, edit pairs) }
  pairs
}

// Returns the spheres' positions in the list, in an order that keeps close ones together.
pub fn cell_order(box: Container, spheres: [Sphere]) -> List<u32> {
  CellList(box, spheres).members.map(member => member.index)
}

// The spheres, sorted by the cell that holds each center. Cell c has the members from starts[c] up
// to starts[c + 1].
type CellList { lengths: Point, rulers: [Ruler; 3], starts: List<Int>, members: List<Member> }
type Member { sphere: Sphere, index: u32 }

// How one axis is cut into cells.
type Ruler { cells: Int = 1, cells_per_length: F64 = 0.0, ending: Ending = :stops }

// What comes after a ruler's last cell. One that wraps starts again in the next image of the
// container. One that folds starts again in the same image, so that places far apart share each
// cell.
type Ending = stops | wraps | folds

// Neighboring cells along one axis, all in the same image of the container.
type Span { low: Int, high: Int, image: i8 }

fn CellList.new(box: Container, spheres: [Sphere]) -> CellList {
  [x, y, z] = rulers_for(box, spheres.size)
  cells = spheres.map(sphere => {
    center = sphere.center
    (z.cell_of(center.z) * y.cells + y.cell_of(center.y)) * x.cells + x.cell_of(center.x)
  })

  // This is a counting sort. Each start begins at the end of its cell, and moves down as it fills.
  var starts = List.filled(x.cells * y.cells * z.cells + 1, 0)
  for cell in cells { starts[cell] += 1 }
  for cell in 1..starts.size { starts[cell] += starts[cell - 1] }

  var members = spheres.map(sphere => Member { sphere, index: 0 })
  for index, cell in cells {
    starts[cell] -= 1
    members[starts[cell]] = Member { sphere: spheres[index], index: u32(index) }
  }

  CellList { lengths: box.lengths(), rulers: [x, y, z], starts, members }
}

// Cuts the container into about one cell for each sphere. The short sides go first, so that the
// cells that don't fit across a thin container are left for its long sides.
fn rulers_for(box: Container, sphere_count: Int) -> [Ruler; 3] {
  axes = List.filled_by(box.dimensions(), axis => Axis(axis))
  var rulers = [Ruler {}; 3], volume_left = box.volume(), cells_left = F64(sphere_count)
  for done, axis in axes.sorted_by(axis => extent_of(box, axis).0) {
    (length, ending) = extent_of(box, axis)
    edge = (volume_left / cells_left).pow(1.0 / F64(axes.size - done))
    cells = (length / edge).floor().to_int_clamped(1, max(sphere_count, 1))
    rulers[axis] = Ruler { cells, cells_per_length: F64(cells) / length, ending }
    volume_left /= length
    cells_left /= F64(cells)
  }

  rulers
}

// Returns the length and the ending of an axis's ruler. A thin ring would leave nearly all of its
// square's cells empty, so a round shape is folded into a square with just its own area.
fn extent_of(box: Container, axis: Axis) -> (F64, Ending) {
  Side { length, walls } = box.side(axis)
  if box.shape is :round(_) and axis < 2 {
    return (length * container.open_share(box).sqrt(), :folds)
  }

  (length, if walls is :solid { :stops } else { :wraps })
}

// A position on a flat wall, or beyond it, belongs to the cell at that wall.
fn Ruler.cell_of(self, position: F64) -> Int {
  if @ending is :folds { return @unwrapped_cell_of(position).floor_mod(@cells) }
  (position * @cells_per_length).to_int_clamped(0, @cells - 1)
}

// Visits the cells within reach of a position.
inline fn Ruler.each_span(self, position: F64, reach: F64, visit: fn(Span)) {
  var (low, high) = @cells_between(position - reach, position + reach)
  var image: i8 = 0
  while low < 0 {
    (low, high, image) = (low + @cells, high + @cells, image - 1)
  }

  while high >= 0 {
    visit(Span { low: max(low, 0), high: min(high, @cells - 1), image })
    (low, high) = (low - @cells, high - @cells)
    if @ending is :wraps { image += 1 }
  }
}

// Returns the first and the last cell, which may be beyond the ruler's ends unless it stops there.
inline fn Ruler.cells_between(self, from: F64, to: F64) -> (Int, Int) {
  match @ending {
    :stops => (@cell_of(from), @cell_of(to))
    :wraps => (@unwrapped_cell_of(from), @unwrapped_cell_of(to))
    :folds => {
      first = @cell_of(from)
      (first, first + min(@unwrapped_cell_of(to) - @unwrapped_cell_of(from), @cells - 1))
    }
  }
}

fn Ruler.unwrapped_cell_of(self, position: F64) -> Int {
  (position * @cells_per_length).floor().to_int() else panic("a position isn't finite")
}

// Each pair is found from its larger sphere, so a small one never has to search far.
inline fn CellList.add_pairs_of(self, at: Int, edit pairs: List<Pair>) {
  Member { sphere: Sphere { center, radius }, index: first } = @members[at]
  [x, y, z] = @rulers
  z.each_span(center.z, 2.0 * radius, layers => {
    y.each_span(center.y, 2.0 * radius, rows => {
      x.each_span(center.x, 2.0 * radius, columns => {
        image = Image { x: columns.image, y: rows.image, z: layers.image }
        origin = center - image.offset(@lengths)
        for layer in layers.low..=layers.high {
          for row in rows.low..=rows.high {
            row_start = (layer * y.cells + row) * x.cells
            for other in @members[
              @starts[row_start + columns.low]..@starts[row_start + columns.high + 1]
            ] {
              reach = radius + other.sphere.radius
              if (other.sphere.center - origin).length_squared() > reach * reach { continue }
              if finds(@members[at], other, image) {
                pairs.push(Pair { first, second: other.index, image })
              }
            }
          }
        }
      })
    })
  })
}

// Of the two ways to see a pair, exactly one passes. A sphere doesn't pair with its very self.
fn finds(finder: Member, other: Member, image: Image) -> Bool {
  if finder.index == other.index { return (image.x, image.y, image.z) > (0, 0, 0) }
  if finder.sphere.radius == other.sphere.radius { return finder.index < other.index }
  finder.sphere.radius > other.sphere.radius
}
