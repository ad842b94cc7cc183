import system { FakeDisk }

with Fs, Disk, FileInfo, FileControl = FakeDisk.new()

test "any form is reopened as it was saved" (entered: Form) {
  run_as_written()  // Failed saves are tested in machine.tests.
  io.make_folders("dupont")
  var form_file = load_form("dupont").1
  form_file.save("dupont", entered)
  expect load_form("dupont").0 == entered
}

test "the rows that a plot remembers are spelled \"paused\" in form.json" {
  direction = `"direction":{"paused":[{"east":0.00,"north":0.00},{"east":100.00,"north":0.00}]}`
  entered = json.decode_strict<Form>(`{"plots":[{"name":"A","planting":{` + direction + "}}]}")
  expect json.encode(entered).contains(direction)
}

test "a new order doesn't replace a form that has appeared since it was opened" {
  run_as_written()
  io.make_folders("dupont")
  var form_file = load_form("dupont").1
  io.save("dupont/form.json", `{"customer":"Martin"}`)
  expect form_file.save("dupont", Form {}) fails Failure { .. }
  expect load_form("dupont").0.customer == "Martin"
}

test "a figure in a form that was edited by hand is refused if it's unclear or out of range" {
  run_as_written()
  field = each(
    `"active_lime":17.004`,
    `"active_lime":-1`,
    `"active_lime":40,"active_lime":4`,
    `"drought":"dry"`,
    `"planting":{"side_margin":0}`,
    `"planting":{"turning_room":-6}`,
    `"obstacles":[{"name":"Hut","clearance":0}]`,
    `"obstacles":[{"name":"Hut","tractor":"stops"}]`,
  )
  io.make_folders("dupont")
  io.save("dupont/form.json", `{"plots":[{"name":"A",` + field + "}]}")
  expect load_form("dupont") fails Failure { .. }
}
