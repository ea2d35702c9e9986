// Outlines the part of the field where some quantity reaches a level, by marching squares.
import ./geometry { Rectangle, Spot }

const columns = 64
const rows = 40

// A quantity at each corner of a grid that covers the field.
pub type Samples { bounds: Rectangle, values: List<F64> }

data Sample { at: Spot, value: F64 }

pub fn Samples.new(bounds: Rectangle, measure: fn(Spot) -> F64) -> Samples {
  var values = List<F64>()
  for row in 0..=rows {
    for column in 0..=columns { values.push(measure(grid_spot(bounds, column, row))) }
  }

  Samples { bounds, values }
}

fn grid_spot(bounds: Rectangle, column: Int, row: Int) -> Spot {
  Spot { x: bounds.right * F64(column) / F64(columns), y: bounds.bottom * F64(row) / F64(rows) }
}

// An outline that's sampled round a circle of this size stays outside one of `radius`. That allows
// for a straight edge across a whole cell, and for rounding its ends.
pub fn widened(bounds: Rectangle, radius: F64) -> F64 {
  half_cell = grid_spot(bounds, 0, 0).distance_to(grid_spot(bounds, 1, 1)) / 2.0
  (radius * radius + half_cell * half_cell).sqrt() + 1.0
}

fn Samples.value(self, column: Int, row: Int) -> F64 { @values[row * (columns + 1) + column] }

// How many of a cell's four corners reach the level.
fn Samples.corners_reaching(self, column: Int, row: Int, level: F64) -> Int {
  [
    @value(column, row),
    @value(column + 1, row),
    @value(column, row + 1),
    @value(column + 1, row + 1),
  ].count(it => it >= level)
}

// The corners of a row's cells from `first` up to `end`, clockwise.
fn Samples.block(self, first: Int, end: Int, row: Int) -> List<Sample> {
  [(first, row), (end, row), (end, row + 1), (first, row + 1)].map(((x, y)) => {
    Sample { at: grid_spot(@bounds, x, y), value: @value(x, y) }
  })
}

// Polygons that together cover where the quantity is at least `level`. Whole cells that are side by
// side make one polygon, which keeps the drawing small.
pub fn Samples.at_least(self, level: F64) -> List<List<Spot>> {
  var polygons = List<List<Spot>>()
  for row in 0..rows {
    var column = 0
    while column < columns {
      first = column
      while column < columns and @corners_reaching(column, row, level) == 4 { column += 1 }
      if column == first { column += 1 }
      if @corners_reaching(first, row, level) > 0 {
        polygons.push(clipped(@block(first, column, row), level))
      }
    }
  }

  polygons
}

fn clipped(corners: [Sample], level: F64) -> List<Spot> {
  var polygon = List<Spot>()
  for i, corner in corners {
    next = corners[(i + 1) % corners.size]
    if corner.value >= level { polygon.push(corner.at) }
    if (corner.value >= level) != (next.value >= level) {
      polygon.push(corner.at.toward(next.at, (level - corner.value) / (next.value - corner.value)))
    }
  }

  polygon
}

// The polygons as the `d` of an SVG path.
pub fn outline(polygons: [List<Spot>]) -> Text {
  polygons
    .map(polygon => {
      "M" + polygon.map(it => "{it.x.round()} {it.y.round()}").join("L") + "z"
    })
    .join("")
}
