// Explores a television's menus, which have one of each kind of fault, and prints the report.

import explorer { Crash, Options, Program }

type Screen = home | settings | picture | sound | network | scan | help | update | update_failed

type Television {
  // The screens that are open, with the one in front last.
  open: List<Screen> = [],
  is_muted: Bool = false,
  is_offline: Bool = false,
}

fn Television.screen(self) -> Screen { @open[@open.size - 1] }

Television is Program {
  fn reset(edit self) { self = Television { open: [:home] } }

  // The key shows whether the sound is muted. It leaves out whether the network is on.
  fn key(self) -> Text {
    if @screen() is :sound and @is_muted { "sound/muted" } else { @screen().name }
  }

  fn actions(self) -> List<Text> {
    match @screen() {
      :home => ["Settings", "Help"]
      :settings => ["Picture", "Sound", "Network", "Update", "Factory reset", "Back"]
      :picture => ["Eco mode", "Help", "Back"]
      :sound => [if @is_muted { "Unmute" } else { "Mute" }, "Back"]
      :network => ["Disconnect", "Scan", "Back"]
      :scan | :help => ["Back"]
      :update => ["Install"]
      :update_failed => ["Try again"]
    }
  }

  fn perform(edit self, action: Str) fails Crash {
    match action {
      "Back" if @screen() is :help => @open = [:home]  // Wrong, if Picture opened it.
      "Back" => _ = @open.pop()
      "Eco mode" => {}  // Nobody wired this up.
      "Mute" | "Unmute" => @is_muted = not @is_muted
      "Disconnect" => @is_offline = true
      "Scan" if @is_offline => fail Crash { message: "no network adapter" }
      "Install" => @open.push(:update_failed)
      "Try again" => _ = @open.pop()
      "Factory reset" => panic("that erased everything")
      else => @open.push(Screen.from_name(action.lower_ascii()) else panic("it names a screen"))
    }
  }
}

fn is_destructive(_screen: Str, action: Str) -> Bool { action == "Factory reset" }

// "sound" and "sound/muted" are one page, so Back isn't expected to unmute.
fn page_of(screen: Str) -> Text { screen.cut('/').0 }

fn main() {
  var television = Television {}
  options = Options { max_steps: 10_000, is_forbidden: is_destructive, page_of }
  report = explorer.explore(edit television, options)
  Console.print("{report}")

  Console.print("\nMap")
  for link in report.links.sorted_by(link => link.from[..]) {
    Console.print("  {link.from.pad_end(14)} {link.action.pad_end(11)} {link.to}")
  }
}
