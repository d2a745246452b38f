// The fields that take a number, and what each says when it refuses one.
import notices { Notice, Notices }
import ../rules/design { Pixels, max_pixels }
import ../rules/words { short }

pub table NumberField | label: Str   | least: Pixels {
  radius              | "Radius"     | 0
  width               | "Width"      | 0
  x                   | "X position" | -max_pixels
  y                   | "Y position" | -max_pixels
}

// Stet reads what's typed, in the reader's own way of writing numbers, but its notice doesn't say
// what a field takes. So this rewords those notices, and Stet still shows any other.
pub view RefusedNumbers() {
  <Notices class="refused-numbers">
    view show(notice) {
      if field_of(notice) is some(field) {
        <p>
          <span>{field.explanation()}</span>
          <button class="link" on.click={notice.choose(:dismiss)}>"Dismiss"</button>
        </p>
      }
    }
  </Notices>
}

// Outside a form, a notice only names its field at the start of its text.
fn field_of(notice: Notice) -> NumberField? {
  if notice.kind != :invalid { return none }
  NumberField.all.first_where(field => notice.text.starts_with("{field.label}:"))
}

fn NumberField.explanation(self) -> Text {
  range = "{short(F64(@least))} to {short(F64(max_pixels))}"
  "{@label}: Enter a number from {range}, with at most two decimals."
}
