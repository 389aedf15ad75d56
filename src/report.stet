// Everything that the program prints about a survey. People count sweeps, directions and echoes
// from 1, and the other modules count them from 0.
import printf
import unicode { Align }
import ./choices { Choice }
import ./comparison { Comparison }
import ./creep { Creep, Share }
import ./decisions { Beam, Decisions }
import ./grid { Layout }
import ./maps { Maps, Surface, SurfaceMap }
import ./movement { Compared }
import ./patches { Patch }
import ./shape { Shape }
import ./survey { Survey }
import ./vertical { MapComparison }
import ./wall { Source, WallPoint }

type Hundredths = Decimal(2)
type Thousandths = Decimal(3)

fn meters(millimeters: Int) -> Text { Thousandths.units(millimeters).text() }

fn degrees(hundredths: Int) -> Text { Hundredths.units(hundredths).text() }

fn title(survey: Survey) -> Text {
  "Cavern {printf.replace_control_chars(survey.cavern)}, surveyed {survey.date}"
}

// Lines up a table whose first `numbers` columns hold numbers.
fn columns(rows: [List<Text>], numbers: Size) -> Text {
  unicode.format_table(rows, List.filled(numbers, Align.right))
}

pub fn sweeps(survey: Survey, decisions: Decisions) -> Text {
  var rows: List<List<Text>> = [
    ["sweep", "depth m", "tilt °", "compass °", "directions", "estimated", "operator"],
  ]
  for index, sweep in survey.sweeps {
    chosen = choices.in_sweep(survey, decisions, index)
    rows.push([
      "{index + 1}",
      meters(sweep.depth),
      degrees(sweep.tilt),
      degrees(sweep.correction),
      "{chosen.size}",
      "{chosen.count(choice => choice.echo() is none)}",
      "{chosen.count(choice => choice is :picked(_) | :rejected)}",
    ])
  }

  "{title(survey)}\n{columns(rows, 7)}"
}

fn describe(choice: Choice) -> Text {
  match choice {
    :automatic(echo) => "echo {echo + 1}"
    :no_usable_echo => "estimated"
    :picked(echo) => "echo {echo + 1} (operator)"
    :rejected => "estimated (operator)"
  }
}

pub fn echoes(survey: Survey, decisions: Decisions, sweep_index: Size) -> Text {
  sweep = survey.sweeps[sweep_index]
  var rows: List<List<Text>> = [["direction", "bearing °", "wall", "echoes: range m (strength)"]]
  for direction, choice in choices.in_sweep(survey, decisions, sweep_index) {
    var row: List<Text> = ["{direction + 1}", degrees(sweep.bearing(direction)), describe(choice)]
    var heard = List<Text>()
    for index, echo in sweep.directions[direction] {
      heard.push("{index + 1}: {meters(echo.range)} ({echo.strength})")
    }

    row.push(if heard.is_empty() { "none" } else { heard.join("  ") })
    rows.push(row)
  }

  heading = "Sweep {sweep_index + 1}, at {meters(sweep.depth)} m, tilted {degrees(sweep.tilt)}°"
  "{title(survey)}\n{heading}\n{columns(rows, 2)}"
}

fn cubic_meters(volume: F64) -> Text { "{wall.nearest_int(volume).with_commas()} m³" }

fn percent(part: F64, whole: F64) -> Text {
  if whole == 0.0 { "0.0%" } else { "{(100.0 * part / whole).to_fixed(1)}%" }
}

fn extent(shape: Shape) -> Text {
  "from {meters(shape.depth(0))} m to {meters(shape.depth(shape.outlines.size - 1))} m"
}

fn volume(shape: Shape) -> Text {
  volume = shape.volume()
  "{cubic_meters(volume.total)}, of which {percent(volume.estimated, volume.total)} is estimated"
}

pub fn summary(survey: Survey, shape: Shape, mapped: Maps) -> Text {
  surfaces = map_total(:roof, mapped.roof) + map_total(:floor, mapped.floor)
  "{title(survey)}\n{totals(shape)}{surfaces}{too_near(survey)}"
}

fn totals(shape: Shape) -> Text {
  if shape.outlines.is_empty() {
    return "No echo is usable, so there are no outlines and no volume.\n"
  }

  measured = shape.measured_count()
  estimated = shape.outlines.size * shape.grid.sectors - measured
  """
    Outlines: {shape.outlines.size}, every {meters(shape.grid.step)} m {extent(shape)}
    Points:   {measured.with_commas()} measured, {estimated.with_commas()} estimated
    Volume:   {volume(shape)}

    """
}

table label(surface: Surface) -> Str {
  :roof  => "Roof:    "
  :floor => "Floor:   "
}

fn map_total(surface: Surface, drawn: SurfaceMap) -> Text {
  points = drawn.cells.points()
  farthest = points.max_by(point => surface.reach(point)) else return ""
  count = points.size.with_noun("point", "points")
  extreme = if surface is :roof { "highest" } else { "lowest" }
  "{label(surface)} {count}, {extreme} at {meters(farthest.depth)} m\n"
}

// This counts every recorded echo, whatever its strength, and picked or not.
fn too_near(survey: Survey) -> Text {
  count = survey.sweeps.sum(sweep => {
    sweep.directions.sum(heard => heard.count(echo => echo.range < survey.min_range))
  })

  if count == 0 { return "" }
  "Too near: {count.with_noun("echo", "echoes")} under {meters(survey.min_range)} m\n"
}

// Returns the outlines from `first` up to `end` as CSV. No cell needs quotes.
pub fn outlines(shape: Shape, first: Size, end: Size) -> Text {
  var csv = "depth_m,bearing_deg,radius_m,status,sweep,direction,echo\n"
  for row in first..end {
    depth = meters(shape.depth(row))
    for sector, vertex in shape.outlines[row] {
      csv.add("{depth},{degrees(shape.grid.bearing(sector))},{meters(vertex.radius())},")
      csv.add(match vertex {
        :measured(point) => measured_cells(point)
        :estimated(_) => "estimated,,,\n"
      })
    }
  }

  csv
}

// Returns a map's points as CSV. The ring and the bearing are the cell's, and the depth is the
// echo's.
pub fn map(drawn: SurfaceMap) -> Text {
  var csv = "ring_m,bearing_deg,depth_m,status,sweep,direction,echo\n"
  for ring, cells in drawn.cells.rows {
    radius = meters(ring * drawn.rings.width)
    for sector, cell in cells {
      point = cell else continue
      csv.add("{radius},{degrees(drawn.rings.bearing(sector))},{meters(point.depth)},")
      csv.add(measured_cells(point))
    }
  }

  csv
}

fn measured_cells(point: WallPoint) -> Text {
  status = if point.is_picked { "operator" } else { "measured" }
  "{status},{source_numbers(point.source, ",")}\n"
}

fn source_numbers(source: Source, separator: Str) -> Text {
  "{source.sweep + 1}{separator}{source.direction + 1}{separator}{source.echo + 1}"
}

// Says what the operator's direction now has, and which of the sweep's others changed with it.
pub fn changed_choices(beam: Beam, before: [Choice], after: [Choice]) -> Text {
  var output = ""
  for direction, choice in after {
    if direction != beam.direction and choice == before[direction] { continue }
    change = "{describe(before[direction])} -> {describe(choice)}"
    output.add("Sweep {beam.sweep + 1}, direction {direction + 1}: {change}\n")
  }

  output
}

fn overview(survey: Survey, shape: Shape) -> Text {
  if shape.outlines.is_empty() { return "{survey.date}: no echo is usable" }
  "{survey.date}: {extent(shape)}, {volume(shape)}"
}

const thin_warning = "Warning:  most measured points weren't compared; "
  + "build the later survey with a wider --step or fewer --bearings\n"

pub fn comparison(earlier: Survey, later: Survey, found: Comparison) -> Text {
  Comparison { before, after, tolerance, pairs, places, roof, floor } = found
  unclear = pairs.count(pair => pair.verdict(tolerance) is :unclear)
  points = after.outlines.size * after.grid.sectors
  var output = """
    Cavern {printf.replace_control_chars(later.cavern)}
    Earlier:  {overview(earlier, before)}
    Later:    {overview(later, after)}
    Compared: {pairs.size.with_commas()} of {points.with_commas()} points, which both surveys measured
    Unclear:  {unclear.with_commas()} of those differ, but the wall's slope could explain it

    """

  if movement.is_thin(before, after) { output.add(thin_warning) }
  output.add(findings("wall", "depth m", pairs.size, places, after.grid, tolerance))
  output + map_comparison(:roof, roof, tolerance) + map_comparison(:floor, floor, tolerance)
}

fn map_comparison(surface: Surface, found: MapComparison, tolerance: Size) -> Text {
  MapComparison { before, after, pairs, places } = found
  points = after.cells.points().size
  if points == 0 and before.cells.points().is_empty() { return "" }

  unclear = pairs.count(pair => pair.verdict(tolerance) is :unclear)
  counts = "{pairs.size.with_commas()} of {points.with_commas()} points compared"
  "{label(surface)} {counts}, {unclear.with_commas()} unclear\n"
    + findings(surface.name, "ring m", pairs.size, places, after.rings, tolerance)
}

// Says where the wall, the roof or the floor has moved. `heading` is for the column of rows.
fn findings<T: Compared>(
  noun: Str,
  heading: Str,
  compared: Size,
  places: [Patch<T>],
  layout: any Layout,
  tolerance: Size,
) -> Text {
  if compared == 0 {
    return "Nothing could be compared, so it isn't known whether the {noun} has moved.\n"
  }

  amount = "by more than {meters(tolerance)} m"
  if places.is_empty() {
    return "No compared {noun} point has clearly moved {amount}.\n"
  }

  count = places.size.with_noun("place", "places")
  "The {noun} has moved {amount} in {count}:\n{patch_table(heading, places, layout, tolerance)}"
}

// The last two columns name the echoes behind the largest shift, as sweep/direction/echo.
fn patch_table<T: Compared>(
  heading: Str,
  found: [Patch<T>],
  layout: any Layout,
  tolerance: Size,
) -> Text {
  var rows: List<List<Text>> = [
    [heading, "bearing °", "points", "mean m", "most m", "moved", "earlier echo", "later echo"],
  ]
  for patch in found {
    (first, last) = patches.rows(patch)
    largest = patches.largest_shift(patch)
    (earlier, later) = largest.echoes()
    rows.push([
      "{meters(first * layout.row_spacing())} to {meters(last * layout.row_spacing())}",
      bearings(patch, layout),
      patch.size.with_commas(),
      meters(patch.sum(pair => pair.shift().abs()) / patch.size),
      meters(largest.shift().abs()),
      largest.verdict(tolerance).name,
      source_numbers(earlier.source, "/"),
      source_numbers(later.source, "/"),
    ])
  }

  columns(rows, 5)
}

fn bearings<T: Compared>(patch: Patch<T>, layout: any Layout) -> Text {
  (first, last) = patches.arc(patch, layout) else return "all around"
  "{degrees(layout.bearing(first))} to {degrees(layout.bearing(last))}"
}

pub fn creep(earlier: Survey, later: Survey, found: Creep) -> Text {
  change: Text = match found.change {
    :not_known => "not known"
    :unchanged => "no change"
    :shrunk(share) => "shrunk by {figures(share)}"
    :grown(share) => "grown by {figures(share)}"
  }

  var output = """
    Cavern {printf.replace_control_chars(later.cavern)}
    Between:  {earlier.date} and {later.date}, {found.days.with_noun("day")}
    Creep:    {change}

    """
  if found.covered is some(span) {
    output.add("Covers:   from {meters(span.top)} m to {meters(span.bottom)} m\n")
  }

  if found.is_thin { output + thin_warning } else { output }
}

fn figures(share: Share) -> Text {
  yearly = share.yearly else return fine_percent(share.total)
  "{fine_percent(share.total)}, or {fine_percent(yearly)} a year"
}

// A share of a tiny volume may be too large for a Decimal.
fn fine_percent(hundredths: i128) -> Text {
  "{hundredths / 100}.{Int(hundredths % 100).zero_pad(2)}%"
}
