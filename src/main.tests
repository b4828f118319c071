// These tests run the real main on a simulated machine, where fair/ is a copy of example/.
import server/scenarios { CommandResult, run_command, write_file }

const example: [(Str, [u8])] = embed "../example/"

fn with_example(scene: fn()) {
  scenarios.run(main, autostart: false, () => {
    for (name, contents) in example { write_file("fair/{name}", contents) }
    scene()
  })
}

test "the example is read" with scenarios {
  with_example(() => {
    expect run_command("fair") == CommandResult { stdout: "3 projects, 4 judges\n" }
  })
}

test "bad input is refused, with its file and line" with scenarios {
  with_example(() => {
    missing = "judges: \"other/slots.csv\": no such file or folder\n"
    expect run_command("other") == CommandResult { exit_code: 2, stderr: missing }
    expect run_command("").exit_code == 2

    write_file("fair/ties.csv", "judge,student,tie\nDr. Lim,Ben Ruiz,mentor\n")
    misspelled = "judges: ties.csv, line 2: \"Dr. Lim\" isn't in judges.csv\n"
    expect run_command("fair") == CommandResult { exit_code: 2, stderr: misspelled }
  })
}
