// The files that the program reads and writes. Each order has a folder of its own.
import file_changes { Snapshot }
import io
import json
import ./form { Form }
import ./tables { Tables }

pub data Failure { message: Text }

// Two copies of the program would overwrite each other's changes, so hold this while the form is
// open.
pub fn lock(folder: Path) -> io.Lock {
  {
    io.make_folders(folder)
    io.lock("{folder}/", 0s)
  } catch e {
    fail Failure {
      message: if e.reason is :busy { "this order is already open elsewhere" } else { "{e}" },
    }
  }
}

// All that's known about whether the form is saved.
pub type FormFile {
  // The form that was last read or saved. After a save that failed, that isn't known.
  saved: Form?,
  // The lock doesn't stop form.json from being replaced, as by a restore, or by a new order once
  // the folder has been renamed. So these are the bytes that this copy last read or saved there. A
  // save that fails may still have replaced the file, so its bytes count until that's known.
  own: List<Frozen<List<u8>>>,
  // Why a check or a save failed. It stays until a `sync` succeeds.
  pub readonly warning: Text? = none,
}

const changed_elsewhere = "form.json was changed elsewhere"

pub fn load_form(folder: Path) -> (Form, FormFile) {
  contents = io.read("{folder}/form.json") catch e {
    if e.reason is :missing { return (Form {}, FormFile { saved: Form {}, own: [] }) }
    fail Failure { message: "{e}" }
  }

  // An unknown field is refused, because the next save would drop it.
  entered = json.decode_strict<Form>(contents) catch e {
    fail Failure { message: "form.json isn't a valid form: {e}" }
  }

  (entered, FormFile { saved: entered, own: [Frozen.of(contents)] })
}

pub type Due = save | check | nothing

// A warning can stand with nothing to save, as when `w` finds form.json replaced. Only checking
// again will show that the file has been put back.
pub fn FormFile.due(self, entered: Form) -> Due {
  if @saved != entered { :save } else if @warning is not none { :check } else { :nothing }
}

// Saves the form if that's due, and otherwise checks form.json. The adviser can carry on after a
// failure, so that only leaves its warning.
pub fn FormFile.sync(edit self, folder: Path, entered: Form) {
  {
    if @due(entered) is :save { @save(folder, entered) } else { _ = @check(folder) }
  } catch _ {
    return
  }

  @warning = none
}

fn FormFile.warn(edit self, message: Str) -> Failure {
  @warning = message
  Failure { message }
}

spec fn FormFile.may_replace(self, found: Snapshot) -> Bool {
  if found.bytes is some(held) {
    any known in @own { known.value == held }
  }
}

// Warns and fails unless form.json is this copy's own, or is missing.
pub fn FormFile.check(edit self, folder: Path) -> Snapshot {
  claim if succeeds { @may_replace(result) }
  claim @own == old @own and @saved == old @saved

  found = file_changes.snapshot("{folder}/form.json") catch e { fail @warn("{e}") }
  if found.bytes is some(held) and not @own.any(known => known.value == held) {
    fail @warn(changed_elsewhere)
  }

  found
}

pub fn FormFile.save(edit self, folder: Path, entered: Form) {
  claim before Snapshot.replace_if_unchanged(expected) { (old self).may_replace(expected) }

  // No second file, such as the order, is saved along with the form.
  claim Snapshot.replace_if_unchanged.calls.size <= 1
  claim never uses files except [files.read, Snapshot.replace_if_unchanged]

  @saved = none
  found = @check(folder)
  if found.bytes is some(held) { @own.retain(known => known.value == held) }

  contents = Frozen.of((json.pretty(json.encode(entered)) + "\n").into_bytes())
  @own.push_unique(contents)
  found.replace_if_unchanged("{folder}/form.json", contents.value) catch e {
    fail @warn(if e.reason is :changed { changed_elsewhere } else { "{e}" })
  }

  @own = [contents]
  @saved = entered
}

pub fn load_order(folder: Path) -> Text? {
  written = io.read("{folder}/order.txt") catch e {
    if e.reason is :missing { return none }
    fail Failure { message: "{e}" }
  }

  written.utf8_lossy()
}

pub fn save_order(folder: Path, text: Str) { io.save("{folder}/order.txt", text) }

pub fn load_tables(folder: Path) -> Tables {
  tables.parse(
    io.read_text("{folder}/{tables.rootstocks_file}"),
    io.read_text("{folder}/{tables.grafts_file}"),
  ) catch e {
    fail Failure { message: "{e}" }
  }
}
