test "running out of open files is never a department's problem" {
  expect department_problem(each(Step.all), :too_many) is none
}

test "a missing inbox isn't taken for a missing file" {
  expect department_problem(:reading_file, :missing) == :missing
  expect department_problem(:opening_inbox, :missing)
    == :unreadable("the inbox can't be opened: no such file or folder")
}
