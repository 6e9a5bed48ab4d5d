// The shape of the glacier: its slope, its thickness, and the folds that the bed puts in it. The
// shape stays where it is, like a standing wave, and the ice flows through it.
import math { tau }
import random
import ./column { Column }
import ./flow { Parcel }
import ./point { Point, meter, to_meters, to_millimeters }
import ./snow { Snow, Year }

// The ice ends here, at a cliff above a lake.
pub const front = 620 * meter

// Sizes are in meters. `lean` shifts the fold a little with each zone, so that it slants.
data Fold { wavelength: F64, height: F64, phase: F64, lean: F64 }

pub type Ice { pub readonly snow: Snow, folds: List<Fold> }

pub fn Ice.new(edit rng: random.Rng) -> Ice {
  snow = Snow(edit rng)
  var folds = List<Fold>()
  for (wavelength, height) in [(190.0, 7.5), (71.0, 3.4), (27.0, 1.05), (10.5, 0.2)] {
    folds.push(Fold {
      wavelength: wavelength * (0.85 + 0.3 * rng.float()),
      height,
      phase: tau * rng.float(),
      lean: 0.06 + 0.09 * rng.float(),
    })
  }

  Ice { snow, folds }
}

fn surface(x: F64) -> F64 {
  0.1 * x + 22.0 * (x / 620.0).powi(4) + 2.2 * (x / 37.0).sin()
}

// The depth of a zone's top if there were no folds. Snow packs down quickly at first, and then
// slowly, and the glacier is thickest in the middle.
fn packed_depth(x: F64, zone: F64) -> F64 {
  bulk = 1.08 - 0.22 * ((x - 330.0) / 330.0).powi(2)
  bulk * (2.7 * zone + 24.0 * (1.0 - (-zone / 7.0).exp()))
}

// New snow lies flat, and the folds grow as it sinks.
fn Ice.bend(self, x: F64, zone: F64) -> F64 {
  var total = 0.0
  for fold in @folds {
    total += fold.height * (tau * x / fold.wavelength + fold.phase - fold.lean * zone).sin()
  }

  total * (1.0 - (-zone / 4.5).exp())
}

pub fn Ice.column(self, along: Int) -> Column {
  x = to_meters(along)
  Column(zone => to_millimeters(surface(x) + packed_depth(x, F64(zone)) + @bend(x, F64(zone))))
}

pub fn Ice.place(self, parcel: Parcel) -> Point {
  Point { x: parcel.along, y: @column(parcel.along).level(parcel.burial) }
}

// The year of the layer that's at a point today.
pub fn Ice.year_at(self, at: Point) -> Year { @column(at.x).year_at(@snow, at.y) }

// How far a point is below the surface.
pub fn Ice.depth_at(self, at: Point) -> Int { at.y - @column(at.x).surface() }
