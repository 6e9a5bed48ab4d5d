// A guess at the year in which a find was lost: how it's read, and how it's judged.
import ./snow { Year }

// Reads a year that someone has typed. Spaces round it don't matter.
pub fn read_year(typed: Str) -> Year? { Year.of(try typed.trim().to_int()) }

// A save that has been edited may hold any number as a guess, and one that's no year doesn't count.
pub fn year_guessed(guess: Int?) -> Year? {
  claim result == if guess is some(year) and 1350 <= year <= 2026 { guess } else { none }
  claim never panics

  Year.of(try guess)
}

// The verdict, the score and the shorter hints all go by this.
pub fn is_exact(guess: Year?, lost: Year) -> Bool { guess == lost }

pub fn verdict(guess: Year?, lost: Year) -> Text {
  claim never panics

  if is_exact(guess, lost) { return "You dated it exactly." }
  year = guess else return "You didn't date it."
  error = (year - lost).abs().with_noun("year", "years")
  "You said {year}, which is {error} too {if year < lost { "early" } else { "late" }}."
}
