// What a terminal sends for each key, and the runs of keys that several tests type.

pub const up = "\x1b[A"
pub const down = "\x1b[B"
pub const right = "\x1b[C"
pub const left = "\x1b[D"
pub const home = "\x1b[H"
pub const end = "\x1b[F"
pub const backspace = "\x7f"
pub const ctrl_c = "\x03"
pub const ctrl_h = "\x08"
pub const ctrl_l = "\x0c"

// This isn't sent. It marks where the typing stops for a moment.
pub const pause = "…"

// Without a pause after it, Esc can't be told from Alt.
pub const escape = "\x1b{pause}"

pub fn alt(key: Char) -> Text { "\x1b{key}" }
pub fn paste(text: Str) -> Text { "\x1b[200~{text}\x1b[201~" }

// README.md's example, up to writing the order.
pub const type_example = "aLes Crais\r2a0 0\r100 0\r100 50\r0 50\r\r{type_soil}"

// Gamay, on 18% active lime with a moderate risk of drought.
pub const type_soil = "4\rg\r{down}\r18\r{down.repeat(3)}\rm\r"

// Opens the list for "Vines in a row".
pub const open_placement = "3{down.repeat(5)}\r"

// Adds an obstacle to the selected plot, and leaves it open.
pub fn type_obstacle(name: Str, corners: [Str]) -> Text {
  "2oa{name}\r\ra{corners.map(corner => "{corner}\r").join("")}\r"
}

// These add samples.pond and samples.track.
pub const type_pond = type_obstacle("Pond", ["40 10", "70 10", "70 30", "40 30"])
pub const type_track = type_obstacle("Track", ["50 -10", "50 60"]) + "c2\rtp\r"
