// The files that the program reads and writes. Each order has a folder of its own.
import io
import json
import ./form { Form }
import ./tables { Tables }

pub data Failure { message: Text }

// Two copies of the program would overwrite each other's changes, so hold this while the form is
// open.
pub fn lock(folder: Path) -> io.Lock {
  {
    io.make_folders(folder)
    io.lock("{folder}/", 0s)
  } catch e {
    fail Failure {
      message: if e.reason is :busy { "this order is already open elsewhere" } else { "{e}" },
    }
  }
}

pub fn load_form(folder: Path) -> Form {
  saved = io.read("{folder}/form.json") catch e {
    if e.reason is :missing { return Form {} }
    fail Failure { message: "{e}" }
  }

  // An unknown field is refused, because the next save would drop it.
  json.decode_strict<Form>(saved) catch e {
    fail Failure { message: "form.json isn't a valid form: {e}" }
  }
}

pub fn save_form(folder: Path, entered: Form) {
  // No second file, such as the order, is saved along with the form.
  claim io.save.calls.size <= 1

  io.save("{folder}/form.json", json.pretty(json.encode(entered)) + "\n")
}

pub fn load_order(folder: Path) -> Text? {
  written = io.read("{folder}/order.txt") catch e {
    if e.reason is :missing { return none }
    fail Failure { message: "{e}" }
  }

  written.utf8_lossy()
}

pub fn save_order(folder: Path, text: Str) { io.save("{folder}/order.txt", text) }

pub fn load_tables(folder: Path) -> Tables {
  tables.parse(
    io.read_text("{folder}/{tables.rootstocks_file}"),
    io.read_text("{folder}/{tables.grafts_file}"),
  ) catch e {
    fail Failure { message: "{e}" }
  }
}
