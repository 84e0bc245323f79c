test "there's room for 65,536 names, and a named task can still be renamed" {
  var saved = State.new()
  for task in 1..=65_536 { saved.name_task(u32(task), "worker") }

  expect saved.name_task(65_537, "extra") fails :full
  saved.name_task(65_536, "ui")
  expect saved.names.size() == 65_536 and saved.names.get(65_536)?.name == "ui"
}
