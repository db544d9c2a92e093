// The simulated machine on which the tests in scenes/ run the real main. It's here because no other
// file can call main.
import exec { Script }
import io
import sim
import tasks
import server/scenarios
import ./scenes/support/brains { Tables, ring }
import ./scenes/support/output_file { OutputFile }
import ./scenes/support/scarce_files { ScarceFiles }

with scenarios

// The helper takes 10 s, and its shape is the cell's identifier and fragments, as in "4: a b".
pub fn slow_mesh() -> u8 {
  fragments = io.read_stdin() catch _ { return 1 }
  if tasks.sleep(10s) is not :woke { return 1 }
  Console.print("{Env.args()[0]}: {fragments.utf8_lossy().lines().join(" ")}")
  0
}

// Prints its cell's identifier, as the real `echo` does.
fn echo() -> u8 {
  Console.print("{Env.args()[0]}")
  0
}

// Where the follower runs.
pub type Surroundings =
  | ordinary
  | files_for(helpers: Int)  // There are only the open files for this many helpers at once.
  | output_to_file

fn follower_in(surroundings: Surroundings) -> u8 {
  match surroundings {
    :ordinary => main()
    :files_for(room) => with Exec = ScarceFiles { room } { main() }
    :output_to_file => with Stdout = OutputFile {} { main() }
  }
}

// Runs the scene on a machine that has the tables in brain/, and the helpers `mesh`, `echo` and
// `false`.
pub fn with_machine(
  brain: Tables = ring,
  surroundings: Surroundings = :ordinary,
  mesh: concurrent fn() -> u8 = slow_mesh,
  scene: fn(),
) {
  files: [(Str, [u8])] = [
    ("brain/fragments.csv", brain.fragments.bytes),
    ("brain/links.csv", brain.links.bytes),
    ("brain/contacts.csv", brain.contacts.bytes),
  ]

  sim.set_max_delay(0ms)
  scenarios.run(
    () => follower_in(surroundings),
    autostart: false,
    files: files,
    other_programs: name => if name == "echo" { echo() } else { mesh() },
    () => {
      Exec.register("false", Script { code: 1 })
      if surroundings is :output_to_file {
        output_file.create() catch e { panic("can't make the output file: {e}") }
      }

      scene()
    },
  )
}
