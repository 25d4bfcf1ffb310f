// Parses, compares and writes court docket numbers, and redacts those of sealed cases.

pub module

must be proved
must not panic
must terminate

import ./years

pub type TwoDigits = years.TwoDigits

pub type Year = years.Year
pub type FirstYear = years.FirstYear
pub type PivotWindow = years.PivotWindow
