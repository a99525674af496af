// These tests run the real main on a simulated machine.
import server/scenarios { CommandResult, run_command, write_file }

const sheet = """
  A1 p3 l12 w4 strike "thirty days" insert "sixty days"
  A2 to A1 p3 l12 w1 strike "sixty" insert "ninety"
  A3 p3 l12 w4 strike "thirty days" insert "ninety days"
  A4 p4 l1 w2 after "Minister" insert "alone"
  """

fn at_desk(scene: fn()) {
  scenarios.run(main, autostart: false, files: [("sheet", sheet)], scene)
}

fn stopped(message: Str) -> CommandResult {
  CommandResult { exit_code: 2, stderr: "amendments: {message}\n" }
}

test "compare runs both readers" with scenarios {
  at_desk(() => {
    expect run_command("compare sheet")
      == CommandResult { stdout: "Both readers agree on 4 entries.\n" }
    write_file("sheet", "\nA1 p3")
    expect run_command("compare sheet") == stopped("sheet: line 2: expected a line, such as l12")
    expect run_command("compare other") == stopped("other: no such file or folder")
  })
}
