// README.md's kiosk and its list of problems, for the tests that gate a build.

import ../explorer { Options, ProblemList, Report, explore }
import ./machines { Machine, machine }

pub fn kiosk(
  home: Str = "Tickets > tickets, Language > language, Shut down > !",
  tickets: Str = "Pay > !, Back > home",
  language: Str = "",
) -> Machine {
  machine(["home: {home}", "tickets: {tickets}", "language: {language}"])
}

pub const kiosk_list = """
  error "tickets" "Pay"
    reset > "Tickets" > "Pay"
  trap "language"
    reset > "Language"

  """

fn is_forbidden(_screen: Str, action: Str) -> Bool { action is "Shut down" | "Quit" }

// Explores a program with a list of accepted problems.
pub fn gated(take program: Machine, list: Str = kiosk_list, max_steps: Size = 1_000) -> Report {
  explore(edit program, Options { max_steps, is_forbidden, accepted: ProblemList.parse(list) })
}
