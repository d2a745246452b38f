// The fields that take a number, and what each says when it refuses one.
import browser
import notices { Notice, Notices }
import ../rules/design { Pixels, max_pixels }
import ../rules/resizing { what_a_size_takes }
import ../rules/words { short }
import ../state/editor

const what_a_distance_takes = what_a_range_takes(0)
const what_a_position_takes = what_a_range_takes(-max_pixels)

pub table NumberField | label: Str     | what_it_takes: Str    | shares_row: Bool {
  radius              | "Radius"       | what_a_distance_takes | false
  width               | "Width"        | what_a_distance_takes | false
  x                   | "X position"   | what_a_position_takes | true
  y                   | "Y position"   | what_a_position_takes | true
  shape_width         | "Shape width"  | what_a_size_takes     | false
  shape_height        | "Shape height" | what_a_size_takes     | false
}

fn what_a_range_takes(least: Pixels) -> Text {
  range = "{short(F64(least))} to {short(F64(max_pixels))}"
  "Enter a number from {range}, with at most two decimals."
}

// Why the shape couldn't take a field's number.
var reasons = Map<NumberField, Text>()

pub fn refuse(field: NumberField, reason: Str) { @reasons[field] = reason }

pub fn forget_reasons(row: [NumberField]) { @reasons.retain((field, _) => not row.has(field)) }

// Unlike a mouse, a finger on the drawing or on a slider leaves the focus in a field. A number
// that's being typed there has to be entered first, since the press may select another corner or
// give a newer number.
pub fn leave_field() {
  field = document.active_element?.as<HTMLInputElement>() else return
  if field.type != "range" { field.blur() }
}

// Goes under a row of fields, and says why any of them has refused a number. A reason from the
// shape is out of date once `about` changes.
pub view Refusals<T: Equal + Copy>(row: [NumberField], about: T) {
  task forget_old_reasons {
    restart on editor.subject, about

    forget_reasons(row)
  }

  task dismiss_old_notices {
    restart on editor.subject

    for notice in notices.all {
      if row.any(field => field.is_refused_by(notice)) { notice.choose(:dismiss) }
    }
  }

  for field in row {
    if @reasons.get(field) is some(reason) {
      <div role="alert"><Explanation field={field} text={reason}/></div>
    }
  }

  // Text that isn't one of a field's numbers never reaches the shape. Stet reads it, in the
  // reader's own way of writing numbers, and its notice is reworded here to say what the field
  // takes.
  for field in row {
    <Notices>
      view show(notice) {
        if field.is_refused_by(notice) { <Explanation field={field} text={field.what_it_takes}/> }
      }
    </Notices>
  }
}

// A screen reader always hears which field it's about.
view Explanation(field: NumberField, text: Str) {
  <p><span class.sr-only={not field.shares_row}>"{field.label}: "</span><span>{text}</span></p>
}

// Outside a form, a notice only names its field at the start of its text.
fn NumberField.is_refused_by(self, notice: Notice) -> Bool {
  notice.kind == :invalid and notice.text.starts_with("{@label}:")
}
