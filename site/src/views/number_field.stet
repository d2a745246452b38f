// The fields that take a number, and what each says when it refuses one.
import browser
import notices { Notice, Notices }
import ../rules/design { Pixels, max_pixels }
import ../rules/resizing { what_a_size_takes }
import ../rules/words { short }
import ../state/editor

pub table NumberField | label: Str     | least: Pixels | shares_row: Bool {
  radius              | "Radius"       | 0             | false
  width               | "Width"        | 0             | false
  x                   | "X position"   | -max_pixels   | true
  y                   | "Y position"   | -max_pixels   | true
  shape_width         | "Shape width"  | 0.01          | false
  shape_height        | "Shape height" | 0.01          | false
}

// Unlike a mouse, a finger on the drawing or on a slider leaves the focus in a field. A number
// that's being typed there has to be entered first, since the press may select another corner or
// give a newer number.
pub fn leave_field() {
  field = document.active_element?.as<HTMLInputElement>() else return
  if field.type != "range" { field.blur() }
}

// Stet reads what's typed, in the reader's own way of writing numbers, but its notice doesn't say
// what a field takes. So this rewords that notice, and Stet still shows any other.
pub view RefusedNumber(field: NumberField) {
  task dismiss_old {
    restart on editor.subject

    for notice in notices.all {
      if field.is_refused_by(notice) { notice.choose(:dismiss) }
    }
  }

  <Notices>
    view show(notice) {
      if field.is_refused_by(notice) {
        <Explanation field={field} text={field.what_it_takes()}/>
      }
    }
  </Notices>
}

// A screen reader always hears which field it's about.
pub view Explanation(field: NumberField, text: Str) {
  <p><span class.sr-only={not field.shares_row}>"{field.label}: "</span><span>{text}</span></p>
}

// Outside a form, a notice only names its field at the start of its text.
fn NumberField.is_refused_by(self, notice: Notice) -> Bool {
  notice.kind == :invalid and notice.text.starts_with("{@label}:")
}

fn NumberField.what_it_takes(self) -> Text {
  if self is :shape_width | :shape_height { return what_a_size_takes }
  range = "{short(F64(@least))} to {short(F64(max_pixels))}"
  "Enter a number from {range}, with at most two decimals."
}
