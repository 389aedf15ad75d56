// A cavern's shape: an outline of its wall at each level of the grid.
import math { pi }
import ./cells { Cells }
import ./choices
import ./decisions { Decisions }
import ./estimates
import ./grid { Grid, Layout, Level }
import ./sketch
import ./survey { Survey }
import ./wall { Radius, Source, WallDepth, WallPoint }

pub type Vertex = measured(point: WallPoint) | estimated(radius: Radius)

pub fn Vertex.radius(self) -> Radius {
  match self {
    :measured(point) => point.radius
    :estimated(radius) => radius
  }
}

pub fn Vertex.point(self) -> WallPoint? {
  claim if result is some(point) { self == :measured(point) } else { self is :estimated(_) }

  match self {
    :measured(point) => point
    :estimated(_) => none
  }
}

// The depths of the highest of some echoes and the lowest.
pub data Span { top: WallDepth, bottom: WallDepth }

pub fn Span.cover(edit self, point: WallPoint) {
  (@top, @bottom) = (min(@top, point.depth), max(@bottom, point.depth))
}

pub fn span_of(depths: [WallDepth]) -> Span? {
  claim if result is some(span) { spans(span, depths) } else { depths.is_empty() }

  Span { top: try depths.min(), bottom: try depths.max() }
}

pub spec fn spans(span: Span, depths: [WallDepth]) -> Bool {
  depths.has(span.top)
    and depths.has(span.bottom)
    and every depth in depths { span.top <= depth <= span.bottom }
}

// The outlines run downward from `top_level`, and each has a vertex for every sector. The span is
// that of all the chosen echoes, whether or not an outline kept them. There's none if there are no
// outlines, or if they were saved before shapes had one.
pub data Shape { grid: Grid, top_level: Level, outlines: List<List<Vertex>>, span: Span? = none }
  where every outline in outlines { outline.size == grid.sectors }

pub fn build(survey: Survey, decisions: Decisions, grid: Grid) -> Shape {
  claim result.grid == grid and result == of_points(wall.points(survey, decisions), grid)

  // A measured vertex is one recorded echo, which came from that vertex's cell, which the operator
  // hasn't overruled, and which isn't too near unless they picked it.
  claim every row, outline in result.outlines {
    every sector, vertex in outline {
      if vertex is :measured(point) {
        wall.traces_back(point, survey)
          and wall.obeys(point, decisions)
          and wall.keeps_distance(point, survey, decisions)
          and grid.level_of(point) == result.top_level + row
          and grid.sector_of(point) == sector
      }
    }
  }

  // It's also the echo that was chosen in its direction, and that direction has a usable one.
  claim every outline in result.outlines {
    every vertex in outline {
      if vertex is :measured(point) {
        wall.is_chosen(point, survey, choices.in_sweep(survey, decisions, point.source.sweep))
          and choices.has_usable_echo(survey, decisions, point.source.sweep, point.source.direction)
      }
    }
  }

  // A cell is only estimated if no chosen echo fell in it.
  claim every point in wall.points(survey, decisions) {
    result.measured(grid.level_of(point), grid.sector_of(point)) is not none
  }

  // An echo that the operator picked is in the outline, unless another of theirs has its cell.
  claim every beam, decision in decisions {
    if wall.has_direction(survey, beam) and decision is :pick(echo) {
      point =
        wall.locate(survey, Source { sweep: beam.sweep, direction: beam.direction, echo }, true)
      result.measured(grid.level_of(point), grid.sector_of(point)) is some(held) and held.is_picked
    }
  }

  // The volume runs from the highest chosen echo to the lowest, and has outlines for all of that.
  claim if result.span is some(ends) {
    spans(ends, wall.points(survey, decisions).map(point => point.depth)) and result.covers(ends)
  } else {
    wall.points(survey, decisions).is_empty() and result.outlines.is_empty()
  }

  of_points(wall.points(survey, decisions), grid)
}

// Choosing the echoes is most of a build's work, so a caller that maps them too does it just once.
pub fn of_points(points: [WallPoint], grid: Grid) -> Shape {
  claim result.grid == grid
  claim every row, outline in result.outlines {
    every sector, vertex in outline {
      if vertex is :measured(point) {
        points.has(point)
          and grid.level_of(point) == result.top_level + row
          and grid.sector_of(point) == sector
      }
    }
  }

  claim every point in points {
    result.measured(grid.level_of(point), grid.sector_of(point)) is some(held)
      and (held.is_picked or not point.is_picked)
  }

  claim if result.span is some(ends) {
    spans(ends, points.map(point => point.depth)) and result.covers(ends)
  } else {
    points.is_empty() and result.outlines.is_empty()
  }

  drawn = sketch.draw(points, grid)
  span = span_of(points.map(point => point.depth))
  proof ends_meet(span, points, grid, drawn.top_level, drawn.top_level + drawn.cells.rows.size - 1)
  radii = estimates.radii(drawn.cells, grid.step)
  outlines = List.filled_by(drawn.cells.rows.size, row => {
    List.filled_by(grid.sectors, sector => {
      if drawn.cells.rows[row][sector] is some(point) {
        Vertex.measured(point)
      } else {
        Vertex.estimated(radii[row][sector])
      }
    })
  })

  Shape { grid, top_level: drawn.top_level, outlines, span }
}

// The first and the last outline are within half a step of the span's ends.
pub spec fn Shape.covers(self, span: Span) -> Bool {
  @outlines.size > 0
    and span.top <= span.bottom
    and 2 * (span.top - @top_level * @grid.step).abs() <= @grid.step
    and 2 * (span.bottom - (@top_level + @outlines.size - 1) * @grid.step).abs() <= @grid.step
}

// The highest point has the first level, and the lowest has the last.
proof fn ends_meet(span: Span?, points: [WallPoint], grid: Grid, first: Int, last: Int) {
  require if span is some(ends) {
    spans(ends, points.map(point => point.depth))
      and points.any(point => grid.level_of(point) == first)
      and points.any(point => grid.level_of(point) == last)
      and every point in points { first <= grid.level_of(point) <= last }
  }

  claim if span is some(ends) {
    2 * (ends.top - first * grid.step).abs() <= grid.step
      and 2 * (ends.bottom - last * grid.step).abs() <= grid.step
  }
}

pub fn Shape.depth(self, row: Size) -> Int { @grid.depth(@top_level + row) }

// The point in a cell, or none if the cell is estimated or outside the shape.
pub spec fn Shape.at(self, level: Int, sector: Int) -> WallPoint? {
  row = level - @top_level
  if 0 <= row < @outlines.size
      and 0 <= sector < @grid.sectors
      and @outlines[row][sector] is :measured(point) {
    point
  } else {
    none
  }
}

// Returns the echo's point in a cell, or none if the cell is estimated or outside the shape.
pub fn Shape.measured(self, level: Int, sector: Size) -> WallPoint? {
  claim (result is not none)
    == (0 <= level - @top_level < @outlines.size
      and @outlines[level - @top_level][sector] is :measured(_))

  (try @outlines.get(level - @top_level))[sector].point()
}

pub fn Shape.measured_count(self) -> Int {
  @outlines.sum(outline => outline.count(vertex => vertex is :measured(_)))
}

pub fn Shape.without_estimates(self) -> Cells {
  claim result.sectors == @grid.sectors and result.rows.size == @outlines.size
  claim every row, cells in result.rows {
    cells.size == @grid.sectors
      and every sector, cell in cells { cell == @outlines[row][sector].point() }
  }

  rows = @outlines.map(outline => outline.map(vertex => vertex.point()))
  Cells { sectors: @grid.sectors, rows }
}

// Returns the position of the outline at exactly this depth.
pub fn Shape.row_at(self, depth: Int) -> Size? {
  row = depth / @grid.step - @top_level
  if depth % @grid.step == 0 and 0 <= row < @outlines.size { row } else { none }
}

// In cubic meters. `estimated` is the part of `total` that lies toward estimated vertices.
pub data Volume { total: F64, estimated: F64 }

pub fn Shape.volume(self) -> Volume {
  var total = 0.0, estimated = 0.0
  if @outlines.is_empty() { return Volume { total, estimated } }

  heights = @heights(@span else panic("a volume is only asked of a shape that was just built"))
  for row, outline in @outlines {
    height = F64(heights[row]) / 2000.0
    for vertex in outline {
      wedge = pi * (F64(vertex.radius()) / 1000.0).powi(2) * height / F64(@grid.sectors)
      total += wedge
      if vertex is :estimated(_) { estimated += wedge }
    }
  }

  Volume { total, estimated }
}

// Each outline stands for the depths in the span that are nearest to it. Returns how much that is
// for each, in half millimeters, since a step may be odd.
pub fn Shape.heights(self, span: Span) -> List<Int> {
  claim result.size == @outlines.size

  // Whatever the step, the outlines share out just the span's height.
  claim if @covers(span) {
    result.sum() == 2 * (span.bottom - span.top)
      and every height in result { 0 <= height <= 2 * @grid.step }
  }

  var heights = List<Int>(), from = 2 * span.top
  for row in 0..@outlines.size {
    invariant heights.sum() == from - 2 * span.top

    to = min(2 * @depth(row) + @grid.step, 2 * span.bottom)
    heights.push(to - from)
    from = to
  }

  heights
}
