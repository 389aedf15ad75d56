// The rings around the well in which the roof and the floor are mapped.
import ./grid { Layout, SectorCount, Step }
import ./wall { WallPoint }

// Ring n is n widths from the well, and has the outlines' sectors.
pub data Rings { width: Step, sectors: SectorCount }

pub Rings is Layout {
  fn row_spacing(self) -> Step { @width }
  fn sector_count(self) -> SectorCount { @sectors }
}

pub fn Rings.ring_of(self, point: WallPoint) -> Size {
  // It's the nearest, or the outer in a tie.
  claim -@width <= 2 * (point.radius - result * @width) < @width

  (2 * point.radius + @width) / (2 * @width)
}
