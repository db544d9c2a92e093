// Helpers that print more than --max-shape-bytes.
import exec { Script, ScriptStep }
import server/scenarios { run_command, start_command }
import /src/main { with_machine }
import ./support/commands { events_in, pass, requests, shapes_in, usual }
import ./support/diary { Diary, Plan, Reaction, Workshop, check_run, runaway_delay }
import ./support/scarce_files { StartLog, Starts }
import ./support/steps { Step }

with scenarios
with Starts = StartLog {}
with Workshop = Diary {}

type Spare = Int where -8 <= it <= 2

// Each of these takes more bytes in JSON, or in UTF-8, than it has characters.
table Scrap | text: Str {
  quote     | "\""
  line      | "a\n"
  accent    | "é"
  control   | "\u{1}\u{1}\u{1}"
}

test "a shape is all that its helper printed, unless that's more bytes than the limit" (
  first: Scrap,
  rest: List<(Scrap, Bool)>,
  spare: Spare,
  is_broken: Bool,
  ignores_signals: Bool,
) {
  var printed = copy first.text, steps: List<ScriptStep> = [:read_to_end, :stdout(first.text)]
  for (scrap, is_after_pause) in rest {
    if is_after_pause { steps.push(:sleep(100ms)) }
    steps.push(:stdout(scrap.text))
    printed.add(scrap.text)
  }

  limit = max(printed.size + spare, 1)
  with_machine(() => {
    Exec.register("mesh", Script { steps, code: Int(is_broken), ignores_signals })
    run = run_command("{usual} --max-shape-bytes {limit} --attempts 2", input: "join a d\n")
    [.., :edited(_), outcome] = events_in(run.stdout) else panic("expected one outcome")
    if printed.size <= limit and not is_broken {
      expect outcome is :shape(shape) and shape.shape == printed
      expect run.exit_code == 0 and requests() == "4"
    } else {
      reason = if printed.size > limit { "printed too much" } else { "exited with code 1" }
      expect outcome is :failed(failed) and failed.reason == "the helper {reason}"
      expect run.exit_code == 1 and requests() == "4 4"
    }
  })
}

test "a helper that prints too much is stopped like a retired cell's, and is tried again" {
  when_stopped = each(Reaction.all)
  runs = check_run(
    [Step { verb: :join, a: 0, b: 3, then: :settle }],
    [Plan { work: :quick, is_runaway: true, when_stopped }, Plan { work: :quick }],
  )

  expect runs.size == 2 and runs[1].has_answered
  told = 10s + runaway_delay
  expect runs[0].told_to_stop == told and runs[0].ended == told + 1s * Int(when_stopped)
}

test "a helper that has two reasons to be stopped gets one SIGTERM, and no more time" {
  // It prints too much at 5 s, and its time runs out a second before or after that.
  timeout = each(4s, 6s)
  with_machine(() => {
    steps: List<ScriptStep> = [:read_to_end, :sleep(5s), :stdout("too much"), :sleep(1h)]
    Exec.register("mesh", Script { steps, ignores_signals: true })
    process = start_command(
      "{usual} --timeout {timeout} --max-shape-bytes 7 --attempts 1",
      piped_input: "join a d\n",
    )

    expect process.wait_for_exit(min(timeout, 5s) + 2100ms) == 1
    expect Exec.signals.count(signal => signal == :term) == 1
    expect process.stdout().ends_with(`"cell":4,"reason":"the helper printed too much"}` + "\n")
  })
}

test "a runaway whose cell vanishes gets no event, one SIGTERM, and no more time" {
  // It prints too much at 5 s, and its cell vanishes then, or a second before or after.
  vanishes = each(4s, 5s, 6s)
  with_machine(() => {
    steps: List<ScriptStep> = [:read_to_end, :sleep(5s), :stdout("too much"), :sleep(1h)]
    Exec.register("mesh", Script { steps, ignores_signals: true }, ["4"])
    Exec.register("mesh", Script { steps: [:read_to_end, :stdout("mesh")] }, ["5"])
    process = start_command("{usual} --jobs 1 --settle 0s --max-shape-bytes 7 --attempts 1")
    process.type_text("join a d\n")
    pass(vanishes)
    process.type_text("join a f\n")
    process.close_input()
    expect process.wait_for_exit(min(vanishes, 5s) + 2100ms - vanishes) == 0
    expect Exec.signals.count(signal => signal == :term) == 1
    expect shapes_in(process.stdout()) == ["mesh"] and not process.stdout().contains("failed")
  })
}
