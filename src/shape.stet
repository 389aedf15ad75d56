// A cavern's shape: an outline of its wall at each level of the grid.
import math { pi }
import ./choices
import ./estimates
import ./grid { Grid, Level }
import ./picks { Picks }
import ./sketch { Sketch }
import ./survey { Survey }
import ./wall { Radius, Source, WallPoint }

pub type Vertex = measured(point: WallPoint) | estimated(radius: Radius)

pub fn Vertex.radius(self) -> Radius {
  match self {
    :measured(point) => point.radius
    :estimated(radius) => radius
  }
}

pub fn Vertex.point(self) -> WallPoint? {
  claim if result is some(point) { self == :measured(point) } else { self is :estimated(_) }

  match self {
    :measured(point) => point
    :estimated(_) => none
  }
}

// The outlines run downward from `top_level`, and each has a vertex for every sector.
pub data Shape { grid: Grid, top_level: Level, outlines: List<List<Vertex>> }
  where every outline in outlines { outline.size == grid.sectors }

pub fn build(survey: Survey, picks: Picks, grid: Grid) -> Shape {
  claim result.grid == grid

  // A measured vertex is one recorded echo, which came from that vertex's cell, which the operator
  // hasn't overruled, and which isn't too near unless they picked it.
  claim every row, outline in result.outlines {
    every sector, vertex in outline {
      if vertex is :measured(point) {
        wall.traces_back(point, survey)
          and wall.obeys(point, picks)
          and wall.keeps_distance(point, survey, picks)
          and grid.level_of(point) == result.top_level + row
          and grid.sector_of(point) == sector
      }
    }
  }

  // It's also the echo that was chosen in its direction, and that direction has a usable one.
  claim every outline in result.outlines {
    every vertex in outline {
      if vertex is :measured(point) {
        wall.is_chosen(point, survey, choices.in_sweep(survey, picks, point.source.sweep))
          and choices.has_usable_echo(survey, picks, point.source.sweep, point.source.direction)
      }
    }
  }

  // A cell is only estimated if no chosen echo fell in it.
  claim every point in wall.points(survey, picks) {
    result.measured(grid.level_of(point), grid.sector_of(point)) is not none
  }

  // An echo that the operator picked is in the outline, unless another of theirs has its cell.
  claim every beam, pick in picks {
    if wall.has_direction(survey, beam) and pick is :accept(echo) {
      point =
        wall.locate(survey, Source { sweep: beam.sweep, direction: beam.direction, echo }, true)
      result.measured(grid.level_of(point), grid.sector_of(point)) is some(held) and held.is_picked
    }
  }

  drawn = sketch.draw(wall.points(survey, picks), grid)
  radii = estimates.radii(drawn)
  outlines = List.filled_by(drawn.rows.size, row => {
    List.filled_by(grid.sectors, sector => {
      if drawn.rows[row][sector] is some(point) {
        Vertex.measured(point)
      } else {
        Vertex.estimated(radii[row][sector])
      }
    })
  })

  Shape { grid, top_level: drawn.top_level, outlines }
}

pub fn Shape.depth(self, row: Size) -> Int { @grid.depth(@top_level + row) }

// The point in a cell, or none if the cell is estimated or outside the shape.
pub spec fn Shape.at(self, level: Int, sector: Int) -> WallPoint? {
  row = level - @top_level
  if 0 <= row < @outlines.size
      and 0 <= sector < @grid.sectors
      and @outlines[row][sector] is :measured(point) {
    point
  } else {
    none
  }
}

// Returns the echo's point in a cell, or none if the cell is estimated or outside the shape.
pub fn Shape.measured(self, level: Int, sector: Size) -> WallPoint? {
  claim (result is not none)
    == (0 <= level - @top_level < @outlines.size
      and @outlines[level - @top_level][sector] is :measured(_))

  (try @outlines.get(level - @top_level))[sector].point()
}

pub fn Shape.without_estimates(self) -> Sketch {
  claim result.grid == @grid and result.rows.size == @outlines.size
  claim every row, cells in result.rows {
    cells.size == @grid.sectors
      and every sector, cell in cells { cell == @outlines[row][sector].point() }
  }

  rows = @outlines.map(outline => outline.map(vertex => vertex.point()))
  Sketch { grid: @grid, top_level: @top_level, rows }
}

// Returns the position of the outline at exactly this depth.
pub fn Shape.row_at(self, depth: Int) -> Size? {
  row = depth / @grid.step - @top_level
  if depth % @grid.step == 0 and 0 <= row < @outlines.size { row } else { none }
}

// In cubic meters. `estimated` is the part of `total` that lies toward estimated vertices.
pub data Volume { total: F64, estimated: F64 }

pub fn Shape.volume(self) -> Volume {
  var total = 0.0, estimated = 0.0
  for row, outline in @outlines {
    for vertex in outline {
      wedge = @wedge_volume(row, vertex.radius())
      total += wedge
      if vertex is :estimated(_) { estimated += wedge }
    }
  }

  Volume { total, estimated }
}

// Returns the cubic meters between the well and a vertex of this radius. An outline stands for half
// a step toward each of its neighbors, so the cavern ends at its top and bottom outlines.
pub fn Shape.wedge_volume(self, row: Size, radius: Radius) -> F64 {
  half_steps = min(row, 1) + min(@outlines.size - 1 - row, 1)
  height = F64(half_steps * @grid.step) / 2000.0
  pi * (F64(radius) / 1000.0).powi(2) * height / F64(@grid.sectors)
}
