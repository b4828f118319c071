// Which options the command refuses: those that lack another, have a bad value or are repeated.
import server/scenarios { CommandResult, read_file, run_command }
import ../main { FairFiles, with_example, with_fair, write_plan }

test "--now needs --from, and a time that slots.csv could have" with scenarios {
  with_example(() => {
    alone = run_command("fair --now 9:20")
    expect alone.exit_code == 2
      and alone.stdout == ""
      and alone.stderr.contains("--now needs --from")

    write_plan([])
    stderr = "judges: --now could be 13:20 or 01:20, so write one of those\n"
    expect run_command("fair --from plan.csv --now 1:20") == CommandResult { exit_code: 2, stderr }
    odd = run_command("fair --from plan.csv --now {each("24:00", "9:20:30", "noon")}")
    expect odd.exit_code == 2 and odd.stderr.starts_with("judges: --now has to be a time ")
  })
}

// Ann and Bob are both absent, and either Zoe or Yan could stand in. So only the options are wrong.
fn with_two_absent(scene: fn()) {
  fair = FairFiles {
    judges: ["Ann,art,,2,", "Bob,art,,2,", "Zoe,art,A; B,2,", "Yan,art,A; B,2,"],
    projects: ["Ants,art,Ada,A,1", "Bees,art,Ben,B,1"],
  }

  with_fair(fair, () => {
    write_plan(["A,Ann,Ants", "B,Bob,Bees"])
    scene()
  })
}

test "--replace and --with need each other, and --from" with scenarios {
  (options, message) = each(
    ("--replace Ann --with Zoe", "--replace needs --with and --from"),
    ("--replace Ann --from plan.csv", "--replace needs --with and --from"),
    ("--with Zoe --from plan.csv", "--with needs --replace and --from"),
    ("--with Zoe", "--with needs --replace and --from"),
  )
  with_two_absent(() => {
    run = run_command("fair {options}")
    expect run.exit_code == 2 and run.stdout == "" and run.stderr.contains(message)
  })
}

// Gives every option once, and then these.
fn check_repeat(more: Str, named: Str) {
  once = "--from plan.csv --replace Ann --with Zoe --save plan.csv --now 9:00 --effort 1"
  plan = read_file("plan.csv")
  run = run_command("fair {once} {more}")
  expect run.exit_code == 2 and run.stdout == ""
  expect run.stderr.starts_with("judges: {named} was given twice")
  expect read_file("plan.csv") == plan and read_file("new.csv") is none
}

test "a second stand-in is refused, by the first option that repeats" with scenarios {
  with_two_absent(() => {
    check_repeat("--replace Bob --with Yan", named: "--replace")
    check_repeat("--with Yan --replace Bob", named: "--with")
  })
}

test "any option that's given twice is refused, even with the same value" with scenarios {
  repeats = [
    ("--effort", "1"),
    ("--save", "plan.csv"),
    ("--save", "new.csv"),
    ("--from", "plan.csv"),
    ("--now", "9:00"),
    ("--replace", "Ann"),
    ("--with", "Zoe"),
  ]

  (name, value) = repeats[each(0..repeats.size)]
  with_two_absent(() => {
    check_repeat("{name}={value}", name)
    for (next, its_value) in repeats { check_repeat("{name} {value} {next} {its_value}", name) }
  })
}
