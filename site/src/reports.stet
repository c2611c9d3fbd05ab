// Where a grain is and whether it's delivered, in one word that's cheap to send to the GPU.
import shading { Vec2, vec2 }
import ./grid { Cell, PerCell, cell_count }
import ./tray { Tray }

pub type Report = u32

const delivered_bit: u32 = 1 << 16

// Each grain's report has the cell that it's in, and says whether that's its destination.
pub spec fn tell_of(reports: PerCell<Report>, tray: Tray) -> Bool {
  every cell, grain in tray.grains {
    cell_in(reports[grain]) == cell
      and is_delivered(reports[grain]) == (tray.destinations[grain] == cell)
  }
}

// They're listed by grain.
pub fn reports_from(tray: Tray) -> PerCell<Report> {
  claim tell_of(result, tray)

  var reports = List.filled(cell_count, Report(0))
  for cell, grain in tray.grains {
    reports[grain] = u32(cell) + (if tray.destinations[grain] == cell { delivered_bit } else { 0 })
  }

  reports
}

pub fn cell_in(report: Report) -> u32 { report % delivered_bit }

// The middle of the grain's cell. It keeps to 32 bits, since a GPU is slow with more.
pub fn place_in(report: Report) -> Vec2 {
  vec2(F32(cell_in(report) % grid.width), F32(cell_in(report) / grid.width)) + 0.5
}

pub fn is_delivered(report: Report) -> Bool { report >= delivered_bit }

test "a report's place is the middle of its cell, whether or not it's delivered" {
  for cell in 0..cell_count {
    expect place_in(u32(cell)) == grid.center(cell)
    expect place_in(u32(cell) + delivered_bit) == grid.center(cell)
  }
}
