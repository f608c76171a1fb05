// A driver that did nothing would meet the claims too, so this checks that the witness sees real
// work.
test "the witness is driven, mapped and found to have a trap" {
  script = [
    Response { is_crash: false, key: "home", actions: some(["Quit"]) },
    Response { is_crash: false, key: "gone", actions: some([]) },
  ]
  outcome = drive_and_report(script, [], 9, [:reset, :press(ControlId(0))], [true, false])
  expect outcome.links == [Link { from: "home", action: "Quit", to: "gone" }]
  expect outcome.witness.happened == outcome.links and outcome.traps == ["gone"]
}
