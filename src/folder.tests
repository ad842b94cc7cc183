import system { FakeDisk }

with Fs, Disk, FileInfo, FileControl = FakeDisk.new()

test "any form is reopened as it was saved" (entered: Form) {
  run_as_written()  // Failed saves are tested in machine.tests.
  io.make_folders("dupont")
  save_form("dupont", entered)
  expect load_form("dupont") == entered
}

test "a figure in a form that was edited by hand is refused if it's unclear or out of range" {
  run_as_written()
  field = each(
    `"active_lime":17.004`,
    `"active_lime":-1`,
    `"active_lime":40,"active_lime":4`,
    `"drought":"dry"`,
    `"planting":{"side_margin":0}`,
    `"planting":{"turning_room":-6}`,
    `"obstacles":[{"name":"Hut","clearance":0}]`,
    `"obstacles":[{"name":"Hut","tractor":"stops"}]`,
  )
  io.make_folders("dupont")
  io.save("dupont/form.json", `{"plots":[{"name":"A",` + field + "}]}")
  expect load_form("dupont") fails Failure { .. }
}
