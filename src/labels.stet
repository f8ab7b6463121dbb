// Finds a clear spot for each label, near the point that it's about.
import math { tau }
import ./frame { Point, bottom, left, right, top }

// The plot is divided into square cells, each with the cost of covering it.
const cell_size = 4.0
const columns = cells_in(right - left)
const rows = cells_in(bottom - top)

// What it costs to cover one cell that has such a thing in it.
pub table Weight | cost: Int {
  faint          | 1
  bold           | 24
  solid          | 600
}

// Where a label goes if there's room. Anywhere else, it gets a line that points the way.
pub table Side | dx: F64 | dy: F64 {
  centered     | 0.0     | 0.0
  left         | -1.0    | 0.0
  upper_left   | -1.0    | -1.0
  upper_right  | 1.0     | -1.0
}

const cost_per_pixel_of_leader = 2.5
const gap = 6.0
const distances = [20.0, 32.0, 48.0, 68.0, 92.0, 120.0, 160.0]
const directions = 24

pub data Rectangle { center: Point, width: F64, height: F64 }

// `leader` is where a line from the point meets the label, if it needs one.
pub data Placement { box: Rectangle, leader: Point? }

pub type Layout { costs: List<Int> }

pub fn Layout.new() -> Layout { Layout { costs: List.filled(columns * rows, 0) } }

fn cells_in(length: F64) -> Int { (length / cell_size).ceil().to_int_clamped(0, 10_000) }

fn column_of(x: F64) -> Int { ((x - left) / cell_size).to_int_clamped(0, columns - 1) }
fn row_of(y: F64) -> Int { ((y - top) / cell_size).to_int_clamped(0, rows - 1) }

fn cells_under(box: Rectangle) -> List<Int> {
  (x, y) = (box.center.x, box.center.y)
  var cells = List<Int>()
  for row in row_of(y - box.height / 2.0)..=row_of(y + box.height / 2.0) {
    for column in column_of(x - box.width / 2.0)..=column_of(x + box.width / 2.0) {
      cells.push(row * columns + column)
    }
  }

  cells
}

fn cells_along(from: Point, to: Point) -> List<Int> {
  steps = 2 * cells_in((to.x - from.x).hypot(to.y - from.y)) + 1
  List.filled_by(steps + 1, step => {
    share = F64(step) / F64(steps)
    row_of(from.y + (to.y - from.y) * share) * columns + column_of(from.x + (to.x - from.x) * share)
  })
}

pub fn Layout.avoid_line(edit self, points: [Point], weight: Weight) {
  for i in 1..points.size {
    for cell in cells_along(points[i - 1], points[i]) {
      @costs[cell] = max(@costs[cell], weight.cost)
    }
  }
}

pub fn Layout.avoid_box(edit self, box: Rectangle) {
  for cell in cells_under(box) { @costs[cell] = Weight.solid.cost }
}

// Takes the cheapest spot inside the plot, and keeps later labels off it.
pub fn Layout.place(edit self, point: Point, side: Side, width: F64, height: F64) -> Placement {
  best = spots_around(point, side, width, height).min_by(spot => @cost(point, spot))
    else panic("some direction from every point leads into the plot")
  @avoid_box(best.box)
  if best.leader is some(end) { @avoid_line([point, end], :bold) }
  best
}

fn spots_around(point: Point, side: Side, width: F64, height: F64) -> List<Placement> {
  beside = Point {
    x: point.x + side.dx * (gap + width / 2.0),
    y: point.y + side.dy * (gap + height / 2.0),
  }

  var spots: List<Placement> = [
    Placement { box: Rectangle { center: beside, width, height }, leader: none },
  ]
  for distance in distances {
    for direction in 0..directions {
      angle = tau * F64(direction) / F64(directions)
      (dx, dy) = (angle.sin(), -angle.cos())
      edge = Point { x: point.x + dx * distance, y: point.y + dy * distance }

      // The label's edge or corner touches `edge`, and the rest of it lies further out.
      stretch = max(dx.abs(), dy.abs())
      center = Point {
        x: edge.x + dx / stretch * width / 2.0,
        y: edge.y + dy / stretch * height / 2.0,
      }

      spots.push(Placement { box: Rectangle { center, width, height }, leader: edge })
    }
  }

  spots.filter(spot => is_in_plot(spot.box))
}

fn is_in_plot(box: Rectangle) -> Bool {
  left + box.width / 2.0 <= box.center.x <= right - box.width / 2.0
    and top + box.height / 2.0 <= box.center.y <= bottom - box.height / 2.0
}

fn Layout.cost(self, point: Point, spot: Placement) -> F64 {
  covered = F64(cells_under(spot.box).sum(cell => @costs[cell]))
  end = spot.leader else return covered

  // A thin line across something matters much less than a label on top of it.
  crossed = F64(cells_along(point, end).sum(cell => @costs[cell]))
  covered + crossed / 40.0 + cost_per_pixel_of_leader * (end.x - point.x).hypot(end.y - point.y)
}
