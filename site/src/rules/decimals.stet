// How many decimals an export keeps, and how it writes a position, a radius or a size.
import ./words { short }

pub const most_decimals = 3

pub type Decimals = Int where 0 <= it <= most_decimals

// The two routes that an export can take. export.stet says how they differ.
pub type Precision = fine | coarse(FewDecimals)
pub type FewDecimals = Int where 0 <= it < most_decimals

// Sharing and trigonometry can leave a length that's exactly a half this far short of it.
const noise = 1e-7

pub fn Precision.of(decimals: Decimals) -> Precision {
  claim result == if decimals == 3 { Precision.fine } else { Precision.coarse(decimals) }

  if FewDecimals.of(decimals) is some(few) { :coarse(few) } else { :fine }
}

// A coarse length mustn't be below 0 by more than noise.
pub fn length_text(length: F64, precision: Precision) -> Text {
  claim if precision is :coarse(decimals) { is_tidy(result, decimals) }

  match precision {
    :fine => short(length, places: most_decimals)
    :coarse(decimals) => hundredths_text(rounded_hundredths(length, decimals))
  }
}

// It has no sign, no more than this many decimals, and no zero at the end of them.
spec fn is_tidy(text: [u8], decimals: Int) -> Bool {
  every at, byte in text {
    '0' <= byte <= '9'
      or (byte == '.' and 1 <= text.size - at - 1 <= decimals and text[text.size - 1] != '0')
  }
}

fn rounded_hundredths(length: F64, decimals: FewDecimals) -> Size {
  // It's the nearest, and a half goes up.
  spec half = [0.5, 0.05, 0.005][decimals]
  claim if -1e-8 <= length <= 1e5 { -half + 9e-8 <= F64(result) / 100.0 - length <= half + 2e-7 }
  claim result % [100, 10, 1][decimals] == 0

  step = [100, 10, 1][decimals]
  steps = ((length + noise) * 100.0 / F64(step) + 0.5).floor()
  Size((steps.to_int() else panic("a length isn't finite")) * step)
}

fn hundredths_text(count: Size) -> Text {
  (whole, tenths, hundredths) = (count / 100, count / 10 % 10, count % 10)
  if hundredths != 0 { return "{whole}.{tenths}{hundredths}" }
  if tenths != 0 { "{whole}.{tenths}" } else { "{whole}" }
}
