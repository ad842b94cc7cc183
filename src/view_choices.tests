// Picking from a list of choices, by typing a name or with the arrows.
import ./app { Entry }
import ./desk { Desk, plots_after }
import ./fields
import ./form { Form, Plot }
import ./keys { backspace, ctrl_h, down, end, home, up }
import ./samples { finished_plot }
import ./tables

fn gamay_plot() -> Plot { Plot { ..finished_plot(), grape: "Gamay" } }

// The grape that Enter picks after these keys, starting from Gamay, or none if it's refused.
fn grape_after(keys: Str) -> Text? {
  var desk = Desk([gamay_plot()])
  if desk.press("4\r{keys}\r").contains("Not accepted.") { none } else { desk.state.plot().grape }
}

test "each choice on the form can be typed" {
  (line, field) = each((0, fields.Field.grape), (4, fields.Field.drought), (5, fields.Field.vigour))
  for choice in field.choices(tables.sample()) {
    expect field.get(Form { plots: plots_after("4{down.repeat(line)}\r{choice}\r") }, 0) == choice
  }
}

test "typing a grape's name picks that grape" {
  expect plots_after("4\rSyrah\r")[0].grape == "Syrah"
  expect plots_after("4\rsemillon\r")[0].grape == "Sémillon"
}

test "the start of a name picks it, and a repeated letter steps through the names" {
  expect grape_after("semi") == "Sémillon" and grape_after("Syrah") == "Syrah"
  expect grape_after(each("cc", "Cc", "cccccc")) == "Cabernet Sauvignon"
  expect grape_after("cch") is none
}

test "a letter jumps to the next choice that begins with it, even from one that does" {
  expect plots_after("4\rg\r")[0].grape == "Gamay"
  expect plots_after("4\rg\r\rg\r")[0].grape == "Grenache"
}

test "a name that isn't in a list of choices is refused" {
  (line, name) = each((0, "Pinot Gris"), (0, "Grenache Blanc"), (4, "medium"))
  var desk = Desk([gamay_plot()])
  screen = desk.press("4{down.repeat(line)}\r{name}\r")
  expect desk.state.plot() == gamay_plot()
  expect screen.contains("Typed: \"{name}\"") and screen.contains("Not accepted.")
}

test "a letter that doesn't carry on with the selected name is refused, unless an arrow came first" {
  expect grape_after("gv") is none
  expect plots_after("4\rgr\r")[0].grape == "Grenache"
  expect plots_after("4\rg{down.repeat(2)}r\r")[0].grape == "Riesling"
}

test "a name that's pasted into a list counts as typed" {
  var desk = Desk([Plot { name: "A" }])
  _ = desk.press("4\r")
  desk.session.send_event(:paste("Pinot Gris\r"))
  screen = desk.press("\r")
  expect desk.state.plot().grape == none and screen.contains("Not accepted.")
  _ = desk.press("{backspace.repeat(4)}\r")
  expect desk.state.plot().grape == "Pinot Noir"
}

test "Backspace takes off the last letter, and the selection goes back with it" {
  var desk = Desk([gamay_plot()])
  screen = desk.press("4\rPinot Gris\r{each(backspace, ctrl_h).repeat(4)}")
  expect screen.contains(`Typed: "Pinot "`) and not screen.contains("Not accepted.")
  _ = desk.press("\r")
  expect desk.state.plot().grape == "Pinot Noir"

  expect grape_after("ccc{backspace}") == "Cabernet Sauvignon"
  expect grape_after(each(backspace, "sy{backspace.repeat(2)}", "sy{backspace.repeat(3)}"))
    == "Gamay"
}

test "a key that moves in the list clears what was typed, even at its end" {
  expect grape_after(each("cax{up}", "sy{home}")) == "Cabernet Franc"
  expect grape_after(each("vx{down}", "sy{end}")) == "Viognier"
  expect grape_after("Pinot Gris\r{down}") == "Riesling"
}

// With so few letters, names often repeat one, or begin with another name.
type Letter = a | b | c
type Spelling = List<Letter> where 1 <= it.size <= 4
type Spellings = List<Spelling> where 1 <= it.size <= 8

fn choices_from(spellings: Spellings) -> List<Text> {
  Set.of(spellings.map(letters => letters.map(letter => letter.name).join(""))).keys()
}

fn desk_with_list(spellings: Spellings, selected: u8) -> Desk {
  choices = choices_from(spellings)
  var desk = Desk([finished_plot()])
  desk.state.entry = Entry {
    target: :field(:grape),
    text: choices[Int(selected) % choices.size],
    choices,
  }

  desk
}

test "a choice that's typed in full is the one that's picked, whichever was selected" (
  spellings: Spellings,
  selected: u8,
  wanted: u8,
) {
  choices = choices_from(spellings)
  name = choices[Int(wanted) % choices.size]
  var desk = desk_with_list(spellings, selected)
  _ = desk.press("{name}\r")
  expect desk.state.plot().grape == name
}

// `letter` is what the key spells, without its case or accent.
table ListKey | keys: Str | letter: Str {
  a           | "a"       | "a"
  capital_a   | "À"       | "a"
  b           | "b"       | "b"
  capital_b   | "B"       | "b"
  c           | "c"       | "c"
  cedilla     | "ç"       | "c"
  backspace   | backspace | ""
  up          | up        | ""
  down        | down      | ""
}

type ListKeys = List<ListKey> where it.size <= 6

test "whatever is typed in a list, Enter picks a choice that begins with it or is refused" (
  spellings: Spellings,
  selected: u8,
  pressed: ListKeys,
) {
  var desk = desk_with_list(spellings, selected), typed = ""
  for key in pressed {
    match key {
      :backspace => _ = typed.pop()
      :up | :down => typed.clear()
      else => typed.add(key.letter)
    }
  }

  choices = choices_from(spellings)
  var fitting = choices.filter(choice => choice.starts_with(typed))
  if choices.has(typed) {
    fitting = [typed]
  } else if fitting.is_empty() and typed == typed[..1].repeat(typed.size) {
    fitting = choices.filter(choice => choice.starts_with(typed[..1]))
  }

  screen = desk.press("{pressed.map(key => key.keys).join("")}\r")
  if fitting.is_empty() {
    expect desk.state.plot() == finished_plot() and screen.contains("Not accepted.")
  } else {
    expect desk.state.plot().grape is some(grape)
      and fitting.has(grape)
      and desk.state.entry is none
  }
}
