// Which dates make sense on a sheet or a load.
import calls
import time

// This goes by Indonesia's easternmost zone, so it's never behind anyone's own date.
pub fn today(now: Moment) -> time.Date { time.date(now + 9h) }

// The first waste bank opened in 2008, so an earlier year is a slip.
pub fn check_year(day: time.Date) {
  if day.year < 2008 {
    fail calls.invalid("That date is too long ago. Check its year.")
  }
}
