// How volumes are written.
import locale
import ../../share/units { AcreFeet }

// Hundredths are shown only if there are any, and are never rounded away.
pub fn figure(volume: AcreFeet) -> Text { locale.number(volume, max_decimals: 2) }

pub fn acre_feet(volume: AcreFeet) -> Text {
  if volume == 1 { "1 acre-foot" } else { "{figure(volume)} acre-feet" }
}

// For drawing, where an exact answer isn't needed.
pub fn percent_of(part: AcreFeet, whole: AcreFeet) -> F64 {
  if whole == 0 { 0.0 } else { 100.0 * F64(part.units) / F64(whole.units) }
}
