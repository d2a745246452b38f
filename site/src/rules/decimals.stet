// How many decimals an export keeps, and how it writes a position, a radius or a size.
import ./words { short }

pub const most_decimals = 3

pub type Decimals = Int where 0 <= it <= most_decimals

// Sharing and trigonometry can leave a length that's exactly a half this far short of it.
const noise = 1e-7

// With fewer than the most decimals, the length mustn't be below 0 by more than noise.
pub fn length_text(length: F64, decimals: Decimals) -> Text {
  if decimals == most_decimals { return short(length, places: most_decimals) }
  hundredths_text(rounded_hundredths(length, decimals))
}

fn rounded_hundredths(length: F64, decimals: Decimals) -> Size {
  require decimals < most_decimals

  step = [100, 10, 1][decimals]
  steps = ((length + noise) * 100.0 / F64(step) + 0.5).floor()
  Size((steps.to_int() else panic("a length isn't finite")) * step)
}

fn hundredths_text(count: Size) -> Text {
  (whole, tenths, hundredths) = (count / 100, count / 10 % 10, count % 10)
  if hundredths != 0 { return "{whole}.{tenths}{hundredths}" }
  if tenths != 0 { "{whole}.{tenths}" } else { "{whole}" }
}
