// Reading the wall from a place in a tunnel, with a chalk that moves by layers and whole meters.
import ./ice { Ice, front }
import ./meltwater { lamp_reach }
import ./point { Point, meter }
import ./snow { Year, present }

pub type WholeMeters = Int where 0 <= it <= front / meter

// The chalk is this far from the head of the glacier, in the layer of this year.
pub data Chalk { meters: WholeMeters, year: Year }

// The middle of its layer, at its meter.
pub fn Chalk.place(self, ice: Ice) -> Point {
  claim result.x == @meters * 1000

  layer = ice.snow.layer(@year, present)
  Point { x: @meters * meter, y: ice.column(@meters * meter).level((layer.top + layer.bottom) / 2) }
}

pub fn can_reach(ice: Ice, explorer: Point, chalk: Chalk) -> Bool {
  spec middle = chalk.place(ice)
  claim result == (explorer.is_within(6500, middle) and middle.y < ice.column(middle.x).bed())

  at = chalk.place(ice)
  explorer.is_within(lamp_reach, at) and at.y < ice.column(at.x).bed()
}

pub type Wall { pub readonly explorer: Point, pub readonly chalk: Chalk }

pub fn Wall.new(ice: Ice, explorer: Point) -> Wall {
  Wall { explorer, chalk: Chalk { meters: explorer.x / meter, year: ice.year_at(explorer) } }
}

// The chalk goes just where it's asked to if it can reach there, and otherwise stays where it is.
pub fn Wall.move_chalk(edit self, ice: Ice, meters: Int, year: Int) {
  claim @explorer == old @explorer
  claim @chalk == old @chalk
    or (@chalk.meters == meters and @chalk.year == year and can_reach(ice, @explorer, @chalk))
  claim every wanted: Chalk {
    if wanted.meters == meters and wanted.year == year and can_reach(ice, @explorer, wanted) {
      @chalk == wanted
    }
  }

  wanted = Chalk { meters: WholeMeters.of(meters) else return, year: Year.of(year) else return }
  if can_reach(ice, @explorer, wanted) { @chalk = wanted }
}

// A tap asks for the layer that it's in, at the nearest meter. The sky counts as this year's layer.
pub fn Wall.tap(edit self, ice: Ice, at: Point) {
  // The chalk never moves for a tap outside its ring.
  claim old @explorer.is_within(6500, at) or self == old self
  claim every wanted: Chalk {
    is_tapped = -500 <= at.x - wanted.meters * 1000 < 500 and wanted.year == ice.year_at(at)
    if is_tapped and @explorer.is_within(6500, at) and can_reach(ice, @explorer, wanted) {
      @chalk == wanted
    }
  }

  claim @explorer == old @explorer and (@chalk == old @chalk or can_reach(ice, @explorer, @chalk))

  if not @explorer.is_within(lamp_reach, at) { return }
  @move_chalk(ice, (at.x + meter / 2).floor_div(meter), ice.year_at(at))
}
