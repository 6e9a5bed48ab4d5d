// A time that may be between two midsummers. A rewind runs smoothly, and this puts each of its
// frames in whole numbers, so that the rules hold exactly there too.
import ./snow { Year, first_year, present }

const parts_in_year = 1000

// It's `part` thousandths of the way from this year's midsummer to the next.
pub data Instant { year: Year, part: Int = 0 } where 0 <= part < parts_in_year

pub const today = Instant { year: present }

pub fn Instant.near(time: F64) -> Instant {
  parts = (time * F64(parts_in_year)).floor()
    .to_int_clamped(first_year * parts_in_year, present * parts_in_year)

  Instant { year: parts / parts_in_year, part: parts % parts_in_year }
}

// Nothing comes after the present.
pub fn Instant.next_year(self) -> Year { min(@year + 1, present) }

// What a quantity is now, if it changes steadily from this year's value to the next's.
pub fn Instant.between(self, this_year: Int, next_year: Int) -> Int {
  claim min(this_year, next_year) <= result <= max(this_year, next_year)
  claim if @part == 0 { result == this_year }

  this_year + (next_year - this_year) * @part / parts_in_year
}

expect Instant.near(1868.25) == Instant { year: 1868, part: 250 }
expect Instant.near(2026.0) == today and Instant.near(2030.0) == today
expect Instant { year: 1868, part: 250 }.between(1000, 1400) == 1100
