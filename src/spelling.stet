// What the letters that are typed in a list of choices select. Case and accents don't count.
import text_search { fold }

// Whether the choice begins with what's typed, or with the one letter that it repeats.
pub fn fits(choice: Str, typed: Str) -> Bool {
  fold(choice).starts_with(repeated_letter(typed) else fold(typed))
}

// `from` was selected before anything was typed. This is none if no choice fits.
pub fn select(choices: [Text], from: Size, typed: Str) -> Size? {
  if typed.is_empty() { return from }
  names = choices.map(choice => fold(choice))
  letter = repeated_letter(typed) else return find_by_start(names, fold(typed))

  // Each press steps to the next name with that letter, unless the presses so far spell one.
  var at = names.find(letter) else try next_starting_with(names, from, letter)
  for presses in 2..=typed.char_count() {
    at = find_by_start(names, letter.repeat(presses)) else try next_starting_with(names, at, letter)
  }

  at
}

// The letter, folded, if nothing else was typed.
fn repeated_letter(typed: Str) -> Text? {
  letters = typed.char_list().map(letter => fold("{letter}"))
  first = try letters.first()
  if letters.all(letter => letter == first) { first } else { none }
}

// A whole name wins over a longer one.
fn find_by_start(names: [Text], start: Str) -> Size? {
  names.find(start) else names.find_where(name => name.starts_with(start))
}

fn next_starting_with(names: [Text], current: Size, start: Str) -> Size? {
  for step in 1..=names.size {
    at = (current + step) % names.size
    if names[at].starts_with(start) { return at }
  }

  none
}
