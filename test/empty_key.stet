// An empty TRAINER_KEY stops the built server from starting. A scene can't set an empty variable.
import exec
import settings

fn main() {
  program = settings.program("PROGRAM") else panic("PROGRAM isn't set")
  options = exec.Start {
    settings: [exec.EnvVar { name: "TRAINER_KEY", value: "" }],
    overrides: exec.any_environment(),
  }

  if exec.run(program, options, timeout: 30s).status is not :exited(2) {
    panic("the server should refuse an empty key as a bad setting")
  }
}
