// The amounts that the server and the page both work with. A form shows the message that follows
// each `where`.

// A decimal is exact, so parts of a permit always add up to the whole.
pub type AcreFeet = Decimal(2)

// The limit is more than the Mississippi carries in a year.
pub type Volume = AcreFeet
  where 0 <= it <= 1_000_000_000, "Enter a volume from 0 to 1,000,000,000 acre-feet."

pub type Year = Int where 1900 <= it <= 9999, "Enter a year from 1900 on, such as 2020."
