// Wanders through an interactive program by its offered actions, and maps its screens.

pub module

// The program that's explored. Its members may use ports and wait, so it can stand for another
// process or a server as well as for a value in memory.
pub trait Program {
  // Starts the program afresh, on its home screen.
  reset(edit self) fails Crash

  // Identifies the current screen. Leave out what changes without end, such as a clock.
  key(self) -> Text fails Crash

  // The labels of the actions that the current screen offers. Equal labels are one action.
  actions(self) -> List<Text> fails Crash

  // Performs one of those actions, and returns once the next screen is ready.
  perform(edit self, action: Str) fails Crash
}

// How a Program says that something went wrong. It's reset before it's used again.
pub data Crash { message: Text }

// The functions here are given a screen's key, and some of them an action's label too.
pub data Options {
  // The most resets and actions to perform, in all. There's no default, since some programs have
  // no last screen, and only you know how long a step takes.
  max_steps: Size,
  // Picks out the actions that must never be performed.
  is_forbidden: fn(Str, Str) -> Bool = forbids_nothing,
}

fn forbids_nothing(_screen: Str, _action: Str) -> Bool { false }
