// The engine announces each step of a commit or a recovery, so that the drill can kill it there.
import unix { Process, ProcessControl }

pub port Steps {
  // `step` is what the engine is about to do.
  reach(step: Str)
}

// Lets `steps_to_pass` steps go by, and then prints the next one and stops the process, as Ctrl-Z
// would. With none, it never stops.
pub type Pause { pub steps_to_pass: Size? = none }

default Steps = Pause {}

pub Pause is Steps {
  fn reach(edit self, step: Str) {
    left = @steps_to_pass else return
    @steps_to_pass = Size.of(left - 1)
    if left == 0 {
      Console.print(step)
      _ = Stdout.flush()
      if ProcessControl.signal(Process.pid(), :stop) is :failed(_) {
        panic("a process can signal itself")
      }
    }
  }
}
