// Resolves two-digit years.

// The range is narrow so that a sequence which comes first is seldom taken for a year, which a
// redacted form would show.
pub type Year = Int where 1900 <= it <= 2199

// A year that can begin a window, which has to end in a Year too.
pub type FirstYear = Int where 1900 <= it <= 2100

pub type TwoDigits = Int where 0 <= it <= 99

// The hundred years that a two-digit year can stand for.
pub data PivotWindow { first_year: FirstYear }

// `PivotWindow(1970)` reads 70 as 1970, and 69 as 2069.
pub fn PivotWindow.new(first_year: FirstYear) -> PivotWindow {
  claim result.first_year == first_year

  PivotWindow { first_year }
}

pub fn PivotWindow.has(self, year: Int) -> Bool {
  claim result == (0 <= year - @first_year < 100)

  @first_year <= year <= @first_year + 99
}

// Returns the one year in the window that ends in these digits.
pub fn PivotWindow.resolve(self, digits: TwoDigits) -> Year {
  claim @first_year <= result <= @first_year + 99
  claim result % 100 == digits

  @first_year + (digits - @first_year).floor_mod(100)
}

// Shortening a year loses nothing if it's in the window, and always does if it isn't.
pub proof fn short_year_reads_back(window: PivotWindow, year: Year) {
  claim (window.resolve(year % 100) == year) == window.has(year)
}
