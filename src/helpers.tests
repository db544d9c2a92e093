test "only the whole output of a helper that succeeded is a shape" {
  succeeded = exec.RunResult { status: :exited(0), complete: true }
  expect answer_of(succeeded, :whole(copy "mesh".bytes)) == :shape("mesh")
  expect answer_of(succeeded, :whole(['\n'])) == :failed("the helper printed nothing")
  expect answer_of(succeeded, :whole([0xff])) == :failed("the helper's output isn't UTF-8")
  expect answer_of(exec.RunResult { ..succeeded, complete: false }, :whole(copy "me".bytes))
    == :failed("the helper left a process running")
  expect answer_of(exec.RunResult { ..succeeded, status: :killed(9) }, :whole(copy "me".bytes))
    == :failed("the helper was killed by signal 9")
}

test "a system that's out of processes doesn't stop the run, but a missing program does" {
  expect answer_of(exec.RunResult { status: :failed(:busy) }, :whole([])) is :failed(_)
  expect answer_of(
    exec.RunResult { status: :failed(each(:missing, :denied, :not_folder)) },
    :whole([]),
  ) is :cannot_run(_)
}

test "a helper that printed too much has failed, however it ended" {
  status = each(exec.ExitStatus.exited(0), :exited(1), :killed(9), :timed_out, :canceled)
  expect answer_of(exec.RunResult { status, complete: true }, :too_much)
    == :failed("the helper printed too much")
}
