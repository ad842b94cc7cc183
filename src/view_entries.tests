// Typed entries: opening and closing them, editing their text, Alt and pastes.
import ./desk { Desk, names_after, plots_after }
import ./keys { alt, backspace, ctrl_l, down, end, escape, home, open_placement, paste, up }
import ./samples { finished_plot, plot_with, track }

test "an entry that's closed changes nothing, and the list stays put under it" {
  expect names_after("aA\raB{escape}") == ["A"]
  expect names_after("aA\raB\rr{up}C\r") == ["A", "C"]
}

test "an entry that's refused stays open" {
  var desk = Desk()
  expect desk.press("aA\raa\r").contains("Not accepted. A name that no other plot has")
  expect not desk.press("b\r").contains("Not accepted") and desk.state.form.plots[1].name == "ab"
}

test "typing replaces an entry's old text, unless that's edited first" {
  expect names_after("aClos\rrPré\r") == ["Pré"]
  expect names_after("aClos\rr{backspace}u\r") == ["Clou"]
}

test "typing still replaces the old text after Ctrl-L has redrawn the screen" {
  expect plots_after("3{down.repeat(2)}\r{ctrl_l}2\r")[0].planting.vine_spacing == 2
}

test "of the Ctrl keys, just those that edit the text or move in it keep the old text" {
  letter = Char(u8(each(0..26)) + 'a')
  var desk = Desk([finished_plot("Le Clos")])
  _ = desk.press("r")
  desk.session.send_event(:key(:char(letter), :ctrl))
  _ = desk.press("2\r")
  expect desk.state.plot().name == match letter {
    'a' => "2Le Clos"
    'b' => "Le Clo2s"
    'c' | 'z' => "Le Clos"  // A Session takes no more keys once it has quit or been suspended.
    'e' | 'f' | 'k' | 'y' => "Le Clos2"
    'h' => "Le Clo2"
    'w' => "Le 2"
    else => "2"
  }
}

test "Alt-B, Alt-F and Alt-D move and delete by words, and keep an entry's old text" {
  (keys, name) = each(
    (alt('b'), "Le Grand 2Clos"),
    (alt('f'), "Le Grand Clos2"),
    (alt('d'), "Le Grand Clos2"),
    (home + alt('f'), "Le2 Grand Clos"),
    (alt('b') + alt('b') + alt('d'), "Le 2 Clos"),
    (alt('x'), "2"),
  )
  expect names_after("aLe Grand Clos\rr{keys}2\r") == [name]
}

const letters_and_digits = "abcdefghijklmnopqrstuvwxyzABCDEFGHIJKLMNOPQRSTUVWXYZ0123456789éß"

test "on any screen, Alt with a letter or a digit does nothing but edit a typed entry by words" {
  screens = ["1", "2", "3", "4", "5", "6", "2o", "2o\r"]
  lists = [open_placement, "4\r", "4\rgr", "2o\rt"]
  typed = [
    "a",
    "r",
    "2a",
    "2\r",
    "2\r{home}",
    "3\r",
    "6c",
    "2oa",
    "2or",
    "2o\ra",
    "2o\r\r",
    "2o\rc",
  ]

  // Choosing a rootstock first gives b and u something to do.
  var desk = Desk([plot_with([track()])])
  _ = desk.press("5{down}\r1{each(screens[..] + lists + typed)}")
  for key in letters_and_digits.chars {
    (before, shown) = (copy desk.state, desk.press(""))
    screen = desk.press(alt(key))
    expect desk.state.form == before.form and desk.state.place == before.place
    expect desk.state.entry?.target == before.entry?.target
    expect not desk.session.has_quit() and not desk.wants_order
    if not (key is 'b' | 'd' | 'f' and before.entry is some(open) and open.choices.is_empty()) {
      expect desk.state.entry == before.entry and screen == shown
    }
  }
}

test "two lines that are pasted as a name are joined" {
  expect names_after("a{paste("Le\nClos")}\r") == ["Le Clos"]
}

const paste_refusal = "Not accepted. Corners go in one at a time"

test "a track's two ends are refused in one paste, and accepted one at a time" {
  var desk = Desk([finished_plot()])
  line_break = each("\r", "\n", "\r\n")
  expect desk.read("2oaTrack\r\ra{paste("40,0{line_break}40,50")}").contains(paste_refusal)
  expect desk.state.entry?.text == "" and desk.state.obstacle().corners.is_empty()

  expect not desk.read(paste("40 0{line_break}")).contains("Not accepted.")
  expect desk.read("\r40 50\r\r6").contains("161-49 C 1406 43 58")
}

test "a corner that's being changed keeps its text when two lines are pasted" {
  var desk = Desk([finished_plot()])
  for keys in ["2\r", end] {
    expect desk.read("{keys}{paste("0,0\n60,0")}").contains(paste_refusal)
    expect desk.state.entry?.text == "0 50"
  }

  expect desk.press("\r").contains("1691 vines") and desk.state.plot() == finished_plot()
}

table CornerEntry  | keys: Str {
  new_corner       | "2a"
  corner           | "2\r"
  new_for_obstacle | "2o\ra"
  for_obstacle     | "2o\r\r"
}

table Line | text: Str {
  empty    | ""
  blank    | " \t"
  number   | "7"
  commas   | "40,50"
  spaced   | "40 50"
}

table LineBreak       | text: Str {
  carriage_return     | "\r"
  line_feed           | "\n"
  both                | "\r\n"
  form_feed           | "\x0c"
  vertical_tab        | "\x0b"
  next_line           | "\u{85}"
  line_separator      | "\u{2028}"
  paragraph_separator | "\u{2029}"
}

type Lines = List<(Line, LineBreak)> where it.size <= 3

test "a paste into any corner is refused just if it has text on several lines, and changes nothing" (
  opened: CornerEntry,
  lines: Lines,
  last: Line,
) {
  var desk = Desk([plot_with([track()])])
  _ = desk.press("{opened.keys}{each("", home, "5 ")}")
  before = copy desk.state.entry?.text
  pasted = lines.map(((line, ending)) => "{line.text}{ending.text}").join("") + last.text
  filled = (lines.map(((line, _)) => line) + [last]).count(line => line is not :empty | :blank)

  expect desk.read(paste(pasted)).contains(paste_refusal) == (filled > 1)
  if filled > 1 {
    expect desk.state.entry?.text == before
    _ = desk.press("\r")
    expect desk.state.plot() == plot_with([track()])
  }
}
