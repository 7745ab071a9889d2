import ./assessment { Assessment }
import ./details
import ./drawing
import ./report
import ./samples { gable_json, half_gable_json }
import ./sketch

test "a damaged survey is refused or assessed, and never panics" (
  at: u16,
  byte: u8,
  is_digit: Bool,
) {
  var source = each(gable_json, half_gable_json()).into_bytes()
  digits = List.filled_by(source.size, i => i).filter(i => source[i].is_digit())
  if is_digit {
    source[digits[at % digits.size]] = '0' + byte % 10
  } else {
    source[at % source.size] = byte
  }

  found = Assessment(parse(source)) catch _ { return }
  _ = [report.text(found), sketch.text(found), details.text(found), drawing.svg(found)]
}
