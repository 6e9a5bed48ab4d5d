// The record of each year's snowfall, which is what makes the layers. Snow is measured in
// centimeters as it fell, before the weight above squeezed it into ice.
import random
import ./instant { Instant }

pub const first_year = 1350
pub const present = 2026

const least_snowfall = 70
const most_snowfall = 130

pub type Year = Int where first_year <= it <= present

// `totals[i]` is all the snow that fell in the first i years.
pub type Snow { totals: List<Int> }
  claim @totals.size == present - first_year + 2
  claim every i, total in @totals { 0 <= total <= i * most_snowfall }
  claim every later in 0..@totals.size {
    every earlier in 0..later { @totals[earlier] + least_snowfall <= @totals[later] }
  }

pub fn Snow.new(edit rng: random.Rng) -> Snow {
  var totals: List<Int> = [0]
  for i in 0..=present - first_year {
    snowfall = least_snowfall + rng.below(most_snowfall - least_snowfall + 1)
    totals.push(totals[i] + snowfall)
  }

  Snow { totals }
}

fn Snow.before(self, year: Year) -> Int { @totals[year - first_year] }
fn Snow.after(self, year: Year) -> Int { @totals[year - first_year + 1] }

// Expeditions travel at midsummer, when half of the year's snow has fallen, and the glacier is
// always seen at that time of year.
pub fn Snow.by_midsummer(self, year: Year) -> Int { (@before(year) + @after(year)) / 2 }

// How much snow lies above the top of a layer, and how much above its bottom.
pub data Layer { top: Int, bottom: Int }

// The layer that fell in `year`, as it lies in the year `now`.
pub fn Snow.layer(self, year: Year, now: Year) -> Layer {
  require year <= now
  claim 0 <= result.top < result.bottom

  fallen = @by_midsummer(now)
  Layer { top: max(0, fallen - @after(year)), bottom: fallen - @before(year) }
}

// All the snow that has fallen by a time that may be between two midsummers.
pub fn Snow.fallen_by(self, time: Instant) -> Int {
  time.between(@by_midsummer(time.year), @by_midsummer(time.next_year()))
}

// A layer as it lies at such a time. It's none until its snow has begun to fall.
pub fn Snow.layer_at(self, year: Year, time: Instant) -> Layer? {
  claim if year <= time.year { result is not none }
  claim if year <= time.year and time.part == 0 { result == @layer(year, time.year) }
  claim if result is some(layer) { 0 <= layer.top < layer.bottom }

  fallen = @fallen_by(time)
  if fallen <= @before(year) { return none }
  Layer { top: max(0, fallen - @after(year)), bottom: fallen - @before(year) }
}
