// These tests run the real main on a simulated machine.
import server/scenarios { CommandResult, run_command, write_file }

const example: [u8] = embed "../examples/linden-court.txt"

fn with_tool(scene: fn()) {
  scenarios.run(main, autostart: false, () => {
    write_file("in", example)
    scene()
  })
}

test "traces the example's apartments" with scenarios {
  with_tool(() => {
    result = run_command("in")
    lines = result.stdout.lines()
    expect result.exit_code == 0 and result.stderr == ""
    expect lines[6]
      == "2C  served      drop-2C.white.1 < riser-2.blue.3 < riser-1.orange.1 < S1.10 < street.blue.1 < incoming line"
    expect lines[8]
      == "2E  NOT SERVED  drop-2E.white.1 < riser-2.blue.5 < riser-1.blue.9, which isn't spliced in basement"
    expect lines[12] == "10 of 12 apartments served"
  })
}

test "each exit code" with scenarios {
  with_tool(() => {
    expect run_command("-", input: "\nenclosure") == CommandResult {
      exit_code: 1,
      stderr: "splice-sheets: line 2: expected: enclosure NAME [LOCATION]\n",
    }

    write_file("latin", concat(["#\nbuilding H", [0xf6], "fe"]))
    expect run_command("latin")
      == CommandResult { exit_code: 1, stderr: "splice-sheets: line 2: this isn't UTF-8 text\n" }
    expect run_command("x")
      == CommandResult { exit_code: 2, stderr: "splice-sheets: \"x\": no such file or folder\n" }
    expect run_command("").exit_code == 2
    expect run_command("--help").stdout.contains("usage")
  })
}
