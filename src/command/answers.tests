// What the command answers for a new fair: a schedule, what's in the way of one, or that it gave
// up.
import server/scenarios { CommandResult, run_command, write_file }
import ../main { FairFiles, three_slots, with_example, with_fair, write_plan }

test "the example is scheduled" with scenarios {
  with_example(() => {
    run = run_command("fair")
    expect run.exit_code == 0 and run.stderr == ""
    expect run.stdout.starts_with("SCHEDULED: 6 reviews of 3 projects, with 4 judges.\n")
    expect run_command("fair") == run
  })
}

const readme: [u8] = embed "../../README.md"

test "README.md shows the example's schedule as it's printed" with scenarios {
  with_example(() => {
    lines = run_command("fair").stdout.lines().map(line => "    {line}".trim_end() + "\n")
    expect readme.contains("The second command prints:\n\n{lines.join("")}\nThe first word")
  })
}

test "a student's two projects are visited in different slots" with scenarios {
  fair = FairFiles {
    judges: ["Lin,biology,all,2,", "Ruiz,physics,A,2,"],
    projects: ["Ants,biology,Ada,all,1", "Bridges,physics,Ada; Ben,all,1"],
  }

  with_fair(fair, () => {
    stdout = """
      SCHEDULED: 2 reviews of 2 projects, with 2 judges.

      Judges' timetables

      Lin (1 review, at most 2)
        09:20-09:40  B  Ants

      Ruiz (1 review, at most 2)
        09:00-09:20  A  Bridges

      Projects' visitors

      Ants (biology), by Ada
        09:20-09:40  B  Lin

      Bridges (physics), by Ada, Ben
        09:00-09:20  A  Ruiz

      """
    expect run_command("fair") == CommandResult { exit_code: 0, stdout }
  })
}

test "a search that gives up says so, with its own exit code" with scenarios {
  with_example(() => {
    run = run_command("fair --effort 0")
    expect run.exit_code == 3 and run.stdout.starts_with("UNDECIDED: ")
  })
}

test "a deadlock is only called impossible once the search has finished" with scenarios {
  fair = FairFiles {
    slots: three_slots,
    judges: ["Ann,art,A;B,4,", "Bob,art,A;C,1,"],
    projects: ["Ants,art,Ada,A;B,2", "Bees,art,Ben,B;C,1"],
  }

  with_fair(fair, () => {
    finished = """
      IMPOSSIBLE: no schedule exists. These projects are short of judges who are free at the right
      times. Every way to give them all their reviews fails, even if the other projects are dropped.

        Ants (art) needs 2 reviews, and can only get:
          Ann (at most 4 reviews in all), in A, B
          Bob (at most 1 review in all), in A
        Bees (art) needs 1 review, and can only get:
          Ann (at most 4 reviews in all), in B
          Bob (at most 1 review in all), in C

      """
    expect run_command("fair") == CommandResult { exit_code: 1, stdout: finished }

    cut_short = """
      UNDECIDED: the search gave up. That doesn't mean that there's no schedule.
      Try again with a larger --effort, or add judges or slots.

      These projects were still short of reviews when it stopped, though others may be the cause:
        Ants (art)
        Bees (art)

      """
    expect run_command("fair --effort 0") == CommandResult { exit_code: 3, stdout: cut_short }
  })
}

test "a conflict is honored even when that leaves no schedule" with scenarios {
  with_example(() => {
    write_file("fair/ties.csv", "judge,student,tie\nMr. Ruiz,Dev Shah,mentor\n")
    run = run_command(each("fair", "fair --effort 0"))
    expect run.exit_code == 1 and run.stdout.starts_with("IMPOSSIBLE: ")
    expect run.stdout.ends_with("""
      Shortage 1: 2 reviews are needed, but at most 1 can be given.
        Projects:
          Paper Bridges (physics) needs 2 reviews
        What limits them:
          1 review: Prof. Adams can give only one review to Paper Bridges
        Judges of the subject who can't help:
          Mr. Ruiz, for Paper Bridges: mentored Dev Shah

      """)
  })
}

test "a shortage gives each kind of conflict, with any student of a team" with scenarios {
  fair = FairFiles {
    slots: three_slots,
    schools: ["North", "South"],
    students: ["Ada,North", "Ben,South"],
    judges: ["Ann,art,all,3,South", "Bob,art,all,3,", "Cy,art,all,3,", "Di,art,all,3,"],
    projects: ["Ants,art,Ada; Ben,all,2"],
    ties: ["Bob,Ada,relative", "Cy,Ben,mentor"],
  }

  with_fair(fair, () => {
    stdout = """
      IMPOSSIBLE: no schedule exists. Each shortage below is enough to rule one out,
      and mending them may bring others to light.

      Shortage 1: 2 reviews are needed, but at most 1 can be given.
        Projects:
          Ants (art) needs 2 reviews
        What limits them:
          1 review: Di can give only one review to Ants
        Judges of the subject who can't help:
          Ann, for Ants: shares South with Ben
          Bob, for Ants: related to Ada
          Cy, for Ants: mentored Ben

      """
    expect run_command("fair") == CommandResult { exit_code: 1, stdout }
  })
}

test "a student with more reviews than slots is a shortage, at any effort" with scenarios {
  fair = FairFiles {
    judges: ["Lin,biology,all,2,", "Ruiz,biology,all,2,", "Novak,biology,all,2,"],
    projects: ["Ants,biology,Ada,all,2", "Bees,biology,Ada,all,1"],
  }

  with_fair(fair, () => {
    stdout = """
      IMPOSSIBLE: no schedule exists. Each shortage below is enough to rule one out,
      and mending them may bring others to light.

      Shortage 1: 3 reviews are needed, but at most 2 can be given.
        Projects:
          Ants (biology) needs 2 reviews
          Bees (biology) needs 1 review
        What limits them:
          2 reviews: Ada can see one judge per slot, in A, B

      """
    expect run_command(each("fair", "fair --effort 0")) == CommandResult { exit_code: 1, stdout }
  })
}

test "a mistyped subject is pointed out" with scenarios {
  fair = FairFiles {
    judges: [`Lin,"Biology, Physics",all,2,`, "Ruiz,biolgy,all,2,", "Novak,Biolgy,all,2,"],
    projects: ["Ants,biology,Ada,all,1"],
  }

  with_fair(fair, () => {
    stdout = """
      IMPOSSIBLE: no schedule exists. Each shortage below is enough to rule one out,
      and mending them may bring others to light.

      Shortage 1: 1 review is needed, but at most 0 can be given.
        Projects:
          Ants (biology) needs 1 review
        What limits them:
          No judge can visit.

      Check the spelling of these subjects:
        "biology": no judge lists it
        "biology, physics": no project has it
        "biolgy": no project has it

      """
    expect run_command("fair") == CommandResult { exit_code: 1, stdout }
  })
}

// Six projects need 3 reviews each. The slots are of 20 minutes, from S0 at 08:40 to S8. J1 can
// attend S1 to S7, and seven more judges only S8. Every maximum but J2's is 8.
fn part_day_fair(j2_slots: Str, j2_maximum: Int) -> FairFiles {
  times = ["8:40", "9:00", "9:20", "9:40", "10:00", "10:20", "10:40", "11:00", "11:20", "11:40"]
  FairFiles {
    slots: List.filled_by(9, s => "S{s},{times[s]},{times[s + 1]}"),
    students: List.filled_by(6, p => "K{p + 1},North"),
    judges: ["J1,art,S1;S2;S3;S4;S5;S6;S7,8,", "J2,art,{j2_slots},{j2_maximum},"]
      + List.filled_by(7, j => "J{j + 3},art,S8,8,"),
    projects: List.filled_by(6, p => "P{p + 1},art,K{p + 1},all,3"),
  }
}

const one_review_short = """
  IMPOSSIBLE: no schedule exists. Each shortage below is enough to rule one out,
  and mending them may bring others to light.

  Shortage 1: 18 reviews are needed, but at most 17 can be given.
    Projects:
      P1 (art) needs 3 reviews
      P2 (art) needs 3 reviews
      P3 (art) needs 3 reviews
      P4 (art) needs 3 reviews
      P5 (art) needs 3 reviews
      P6 (art) needs 3 reviews
    What limits them:
      5 reviews: J2 can see one project per slot, in S1, S2, S3, S4, S5
      6 reviews: J1 can give only one review to P1, P2, P3, P4, P5, P6
      1 review: P1 can see one judge per slot, in S8
      1 review: P2 can see one judge per slot, in S8
      1 review: P3 can see one judge per slot, in S8
      1 review: P4 can see one judge per slot, in S8
      1 review: P5 can see one judge per slot, in S8
      1 review: P6 can see one judge per slot, in S8

  """

test "a maximum that a judge has too few slots for doesn't hide a shortage" with scenarios {
  with_fair(part_day_fair("S1;S2;S3;S4;S5", 8), () => {
    expect run_command("fair --effort 0")
      == CommandResult { exit_code: 1, stdout: one_review_short }
  })
}

test "with --now, a part-day judge's shortage counts only their slots to come" with scenarios {
  with_fair(part_day_fair("S0;S1;S2;S3;S4;S5", each(6, 8)), () => {
    write_plan([])
    stdout = one_review_short.replace("\n\n", "\nOnly what's left from 09:00 is counted.\n\n")
    expect run_command("fair --effort 0 --from plan.csv --now 9:00")
      == CommandResult { exit_code: 1, stdout }
  })
}

test "a part-day judge's maximum is the limit if it shows the shortage as written" with scenarios {
  with_fair(part_day_fair("S1;S2;S3;S4;S5", 5), () => {
    stdout = one_review_short.replace(
      "J2 can see one project per slot, in S1, S2, S3, S4, S5",
      "the maximum workload of J2",
    )
    expect run_command("fair --effort 0") == CommandResult { exit_code: 1, stdout }
  })
}

test "a part-day judge's shortage isn't reported while the fair has another" with scenarios {
  var fair = part_day_fair("S1;S2;S3;S4;S5", 8)
  fair.students.push("K7,North")
  fair.judges.push("Geo,geology,all,8,")
  fair.projects.push("Rocks,geology,K7,all,2")
  with_fair(fair, () => {
    stdout = """
      IMPOSSIBLE: no schedule exists. Each shortage below is enough to rule one out,
      and mending them may bring others to light.

      Shortage 1: 2 reviews are needed, but at most 1 can be given.
        Projects:
          Rocks (geology) needs 2 reviews
        What limits them:
          1 review: Geo can give only one review to Rocks

      """
    expect run_command("fair --effort 0") == CommandResult { exit_code: 1, stdout }
  })
}
