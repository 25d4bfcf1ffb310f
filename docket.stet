// Parses, compares and writes court docket numbers, and redacts those of sealed cases.

pub module

must be proved
must not panic
must terminate

import ./number
import ./years

pub type DocketNumber = number.DocketNumber
pub type Natural = number.Natural

pub type PivotWindow = years.PivotWindow
pub type FirstYear = years.FirstYear
pub type TwoDigits = years.TwoDigits
pub type Year = years.Year
