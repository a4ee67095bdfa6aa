// How volumes are written, on the page and in a permit's history.
import ./units { AcreFeet }

// Hundredths are shown only if there are any, and are never rounded away.
pub fn figure(volume: AcreFeet) -> Text {
  require volume >= 0

  (whole, hundredths) = ((volume.units / 100).with_commas(), volume.units % 100)
  if hundredths == 0 { return whole }
  if hundredths % 10 == 0 {
    "{whole}.{hundredths / 10}"
  } else {
    "{whole}.{hundredths.zero_pad(2)}"
  }
}

expect figure(0) == "0" and figure(1200) == "1,200"
expect figure(0.05) == "0.05" and figure(1234.5) == "1,234.5"

pub fn acre_feet(volume: AcreFeet) -> Text {
  if volume == 1 { "1 acre-foot" } else { "{figure(volume)} acre-feet" }
}

// For drawing, where an exact answer isn't needed.
pub fn percent_of(part: AcreFeet, whole: AcreFeet) -> F64 {
  if whole == 0 { 0.0 } else { 100.0 * F64(part.units) / F64(whole.units) }
}
