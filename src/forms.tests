import ./testing/keystrokes { option_fields }
import ./testing/samples { three_volumes }

// Returns the complaint about one field, when the others are left as they were.
fn complaint(subject: Subject, field: Field, text: Str) -> Text {
  var form = Form.new(subject, three_volumes())
  for edit each in form.entries {
    if each.field == field { each.text = text }
  }

  _ = form.applied_to(three_volumes()) catch mistake { return mistake.message }
  "accepted"
}

test "the options form carries every option" (from: Plan) {
  bare = Plan { ..from, picture: Picture { ..from.picture, areas: [] } }
  expect Form.new(:options, bare)
      .applied_to(Plan { ..Plan.new(), volumes: bare.volumes }).plan
      .to_json()
    == Plan { ..bare, title: unicode.trim(bare.title) }.to_json()
}

test "an area's form leaves it as it was" {
  expect Form.new(:area(0), three_volumes()).applied_to(three_volumes()).plan == three_volumes()
}

test "an area has to stay inside the picture" {
  expect complaint(:area(0), :left, "3000") == "accepted"
  expect complaint(:area(0), :left, "3001") == "The picture is only 4000 px wide."
  expect complaint(:area(0), :height, "9000") == "accepted"
  expect complaint(:area(0), :height, "9001") == "The picture is only 10000 px high."
  expect complaint(:options, :picture_width, "2300") == "accepted"
  expect complaint(:options, :picture_width, "2299").ends_with("enough to hold Moon.")
  expect complaint(:options, :picture_height, "4000") == "accepted"
  expect complaint(:options, :picture_height, "3999").ends_with("enough to hold Moon.")
}

test "an option that can't be printed is refused, and never rounded" {
  expect complaint(:options, :section_pages, "15") == "Pages in a section must be even."
  expect complaint(:options, :gap, " 0 ") == "accepted"
  expect complaint(:options, :leaf, each("0", "0.1055", "10.001", "thin", ""))
    == "One leaf (mm) must be from 0.001 to 10, with up to 3 decimals."
}

test "a page limit is blank, or from 1 to a million" {
  field = each(Field.fewest_pages, :most_pages)
  expect complaint(:options, field, each("", " ", "1", "1000000")) == "accepted"
  expect complaint(:options, field, each("0", "1000001", "1.5", "none"))
    == "{field.label} must be a whole number from 1 to 1000000."
}

test "the fold margin is from 0 to 10,000, and can't be blank" {
  expect complaint(:options, :fold_margin, each("0", "2.837", "10000")) == "accepted"
  expect complaint(:options, :fold_margin, each("-1", "2.8371", "10000.001", ""))
    == "Fold margin (mm) must be from 0 to 10000, with up to 3 decimals."
}

test "no number in any field makes a form panic" {
  text =
    each("-1", "0", "0.001", "10", "11", "10000", "10001", "1000000", "1000001", "9".repeat(30))
  expect not complaint(each(:options, :area(0)), each(Field.all), text).is_empty()
}

test "of two mistakes in the options, the one that's higher up is reported" {
  for index, first in option_fields {
    for second in option_fields[index + 1..] {
      var form = Form.new(:options, three_volumes())
      for edit each in form.entries {
        if each.field == first or each.field == second {
          each.text = if each.field is :title { "" } else { "x" }
        }
      }

      expect form.applied_to(three_volumes()) fails Mistake { field: reported, .. }
        and reported == first
    }
  }
}
