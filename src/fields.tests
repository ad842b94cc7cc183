import ./samples { finished_plot, pond, track }

// What the first of two plots shows in a field after this is typed into it.
fn after_typing(field: Field, typed: Str) -> Text {
  var entered = Form { plots: [finished_plot("Les Crais"), finished_plot("Le Pré")] }
  field.set(edit entered, 0, typed)
  field.get(entered, 0)
}

test "a field shows what was typed into it" {
  expect after_typing(:row_spacing, " 1,80 ") == "1.8"
  expect after_typing(:direction, "Side 3") == "side 3"
    and after_typing(:direction, "12,5") == "12.5°"
  expect after_typing(:active_lime, "12 %") == "12" and after_typing(:ipc, "") == ""
  expect after_typing(:plot_name, "les crais") == "les crais"
}

test "a value outside a field's range is refused" {
  expect after_typing(:vine_spacing, each("0", "0.09", "100.01", "-1", "", "1.005")) fails Refused {
    advice: none,
  }

  expect after_typing(:side_margin, "0") fails Refused { advice: none }
  expect after_typing(:turning_room, each("-1", "100.01")) fails Refused { advice: none }
  expect after_typing(each(Field.total_lime, Field.ipc), each("-1", "n/a", "%")) fails Refused {
    advice: none,
  }

  expect after_typing(:direction, each("361", "-1", "side 0", "side", "north")) fails Refused {
    advice: none,
  }

  expect after_typing(:active_lime, each("", "101", "-1")) fails Refused { advice: none }
  expect after_typing(:placement, each("", "x", "from_start")) fails Refused { advice: none }
  expect after_typing(:bundle_size, each("0", "2.5")) fails Refused { advice: none }
  expect after_typing(:plot_name, each(" ", "LE PRÉ")) fails Refused { advice: none }
}

test "entering what a field shows changes nothing" {
  field = each(Field.all)
  before = Form { plots: [finished_plot()] }
  var entered = copy before
  field.set(edit entered, 0, field.get(before, 0))
  expect entered == before
}

test "typing into one field leaves the others alone" (field: Field, typed: Text) {
  before = Form { plots: [finished_plot()] }
  for text in [typed[..], "7", "high", "centred"] {
    var entered = copy before
    field.set(edit entered, 0, text) catch _ { expect entered == before }
    expect Field.all.all(other => other == field or other.get(entered, 0) == other.get(before, 0))
  }
}

// Something for each field that finished_plot and a new form don't have, as the field shows it.
table new_value(field: Field) -> Str {
  :plot_name          => "La Côte"
  :direction          => "side 2"
  :placement          => "centred"
  :grape              => "Syrah"
  :drought or :vigour => "high"
  else                => "7"
}

test "what's typed goes to the plot that it's for, and to no other" {
  (field, at) = (each(Field.all), each(0..3))
  before = Form { plots: [finished_plot("A"), finished_plot("B"), finished_plot("C")] }
  var entered = copy before
  field.set(edit entered, at, new_value(field))
  expect field.get(entered, at) == new_value(field)
  for other, plot in entered.plots { expect other == at or plot == before.plots[other] }
}

fn pond_after_typing(field: ObstacleField, typed: Str) -> Obstacle {
  var listed: List<Obstacle> = [track(), pond()]
  field.set(edit listed, 1, typed)
  expect listed[0] == track()
  listed[1]
}

test "what's typed for an obstacle goes in its own field" {
  expect pond_after_typing(:obstacle_name, " POND ") == Obstacle { ..pond(), name: "POND" }
  expect pond_after_typing(:clearance, "0,01") == Obstacle { ..pond(), clearance: 0.01 }
  expect pond_after_typing(:clearance, "100") == Obstacle { ..pond(), clearance: 100 }
  expect pond_after_typing(:tractor, "passes") == Obstacle { ..pond(), tractor: :passes }
  for field in ObstacleField.all { expect pond_after_typing(field, field.get(pond())) == pond() }
}

test "an obstacle is refused another's name, or a value that's out of range" {
  expect pond_after_typing(:obstacle_name, each("", " ", "track")) fails Refused { advice: none }
  expect pond_after_typing(:clearance, each("", "0", "-1", "100.01", "1.005")) fails Refused {
    advice: none,
  }

  expect pond_after_typing(:tractor, "stops") fails Refused { advice: none }
}

test "a corner is two numbers" {
  expect corner_text(read_corner(each("120,5 -48", "120.50, -48", "120,5;-48"))) == "120.5 -48"
  expect read_corner(each("120,48", "1 2 3", "a b", "", "10000001 0")) fails Refused {
    advice: none,
  }
}

test "a number in a corner can't begin with a comma" {
  expect read_corner(each("120 ,48", ",120 48", "120;,48", "120, ,48")) fails Refused {
    advice: none,
  }

  expect read_corner("120, 48") == Corner { east: 120, north: 48 }
  expect read_corner("120 0,48") == Corner { east: 120, north: 0.48 }
}

table Mark  | text: Str {
  space     | " "
  comma     | ","
  semicolon | ";"
}

type Marks = List<Mark> where it.size <= 4

fn marks_text(marks: Marks) -> Text { marks.map(mark => mark.text).join("") }

test "two whole numbers are read as themselves or refused, however they're punctuated" (
  before: Marks,
  east: i16,
  between: Marks,
  north: i16,
  after: Marks,
) {
  typed = "{marks_text(before)}{east}{marks_text(between)}{north}{marks_text(after)}"
  corner = read_corner(typed) catch _ {
    expect between.is_empty() or typed.contains(",")
    return
  }

  expect corner_text(corner) == "{east} {north}"
}
