// Connections share one core, so while one of them computes, the rig waits. A scene can't show
// that, since work takes no time there. This measures it, and gives the same count on any machine.
import runtime

pub fn steps_of(f: fn()) -> Int {
  before = steps_so_far()
  f()
  steps_so_far() - before
}

fn steps_so_far() -> Int {
  runtime.read(:test_steps) else panic("tests count their steps")
}
