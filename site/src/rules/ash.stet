// Eruptions whose dates are known. Each left a band of ash in its year's layer, from which the
// layers round it can be counted.
import random
import ./snow { Year }

// They're listed from the newest to the oldest.
pub table Volcano | title: Str     | color: Literal {
  skarth          | "Skarth"       | "#33302f"
  red_nan         | "Red Nan"      | "#96482c"
  brimmel         | "Brimmel"      | "#a08433"
  the_widow       | "The Widow"    | "#2c2434"
  old_hob         | "Old Hob"      | "#7d5336"
  tindra          | "Tindra"       | "#6d6a66"
  mount_sorrel    | "Mount Sorrel" | "#a2542f"
  kettle_peak     | "Kettle Peak"  | "#2a2d2b"
  yellow_jack     | "Yellow Jack"  | "#a98d36"
  hesper          | "Hesper"       | "#653c55"
  the_forge       | "The Forge"    | "#8c3b2b"
  grey_friar      | "Grey Friar"   | "#66625f"
  morrow          | "Morrow"       | "#2f2925"
}

pub data AshBand { volcano: Volcano, year: Year }

pub fn erupt(edit rng: random.Rng) -> List<AshBand> {
  Volcano.all.map(volcano => AshBand { volcano, year: 2014 - 23 * Int(volcano) - rng.below(7) })
}

// The band from which it takes the fewest layers to count to this year. The newest comes first,
// so a tie goes to the later.
pub fn nearest(bands: [AshBand], year: Year) -> AshBand {
  bands.min_by(band => (band.year - year).abs()) else panic("a glacier has ash bands")
}

// A count from one band to a layer, for the panel that dates a find. That names the band already.
pub fn describe_count_from(band: AshBand, year: Year) -> Text {
  layers_from(band, year) else "The chalk is on the ash"
}

// A count from whichever band is nearest, for reading the wall.
pub fn describe_count(bands: [AshBand], year: Year) -> Text {
  band = nearest(bands, year)
  "{layers_from(band, year) else "On the ash"} of {band.year}"
}

// It's none for the band's own layer.
fn layers_from(band: AshBand, year: Year) -> Text? {
  if year == band.year { return none }
  layers = (year - band.year).abs().with_noun("layer", "layers")
  "{layers} {if year > band.year { "above" } else { "below" }} the ash"
}

// All that the ash says about the age of a wall, before any layers are counted.
pub fn describe_age(bands: [AshBand], year: Year) -> Text {
  if bands.any(band => band.year == year) { return "In the ash of {year}" }
  above = bands.last_where(band => band.year > year)
  below = bands.first_where(band => band.year < year)
  match (below, above) {
    (some(older), some(newer)) => "Ice from between {older.year} and {newer.year}"
    (some(older), none) => "Ice from after {older.year}"
    (none, some(newer)) => "Ice from before {newer.year}"
    (none, none) => "Ice of unknown age"
  }
}
