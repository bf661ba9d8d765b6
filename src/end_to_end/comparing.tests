// The printed comparison of the mappings, and the advice if none is woven.
import server/scenarios { CommandResult, read_file, run_command }
import ../main { all_files, check_report, golden, pictures, run_over_old_pictures, with_tool }

// README.md shows this run.
test "the report compares the mappings, and spells out the chosen one" with scenarios {
  with_tool(() => {
    result = run_command("Ada --width 21")
    expect result.exit_code == 0
    expect result.stdout.starts_with("""
      cycle 1234     clarity 22.6%, longest skip 5
      cycle 1243     clarity 23.1%, longest skip 3
      """)
    expect result.stdout.contains("quarters 1234  clarity 30.1%, longest skip 5  <- chosen\n")
    expect result.stdout.contains("""
      Shaft 1: ABCDEFG
      Shaft 2: HIJKLMN
      Shaft 3: OPQRSTU
      Shaft 4: VWXYZ

      Column  1  2  3  4  5  6  7  8  9  10  11  12
      Letter  A  +  D  +  A  +  +  +  A  +   D   +
      Shaft   1  4  1  2  1  2  3  2  1  2   1   4
      Row     D  D  A  A  A  B  B  A  A  A   D   D

      The phrase is in columns 1-7, and then mirrored. A + marks an added thread.
      Thread columns 9-12, then 1-12, then 1-5: 21 threads.
      Weave rows 9-12, then 1-12, then 1-4: 20 rows.
      Follow each row with one of thin yarn (tabby), lifting 1 and 3, then 2 and 4, in turn.
      Row A lifts 3 and 4, B lifts 1 and 4, C lifts 1 and 2, D lifts 2 and 3.
      """)
  })
}

test "the widest cloth can be woven" with scenarios {
  set_time_limit(120s)
  with_tool(() => check_report("Ada --width 250000", "widest.txt"))
}

// The first mapping puts A and B in one block, so the yarn has to skip them all.
test "the skip limit is 9 unless another is given" with scenarios {
  (name, verdict) =
    each(("CBABABABABC", "longest skip 9"), ("CBABABABABAD", "rejected: skips 10 threads"))
  with_tool(() => {
    expect run_command("{name} -w 99").stdout.lines()[0].contains(verdict)
  })
}

test "a run that's rejected prints every mapping's line, and saves nothing" with scenarios {
  (options, file, subject, skip) = each(
    ("--max-skip 2", "all_rejected.txt", "every mapping", 3),
    ("--max-skip 4 --mapping 'quarters 1234'", "named_rejected.txt", "quarters 1234", 5),
  )
  with_tool(() => {
    before = all_files()
    expect run_command("Ada --width 21 {options}") == CommandResult {
      exit_code: 1,
      stdout: golden(file),
      stderr: "coverlet: {subject} was rejected. Try --max-skip {skip}, or reword the phrase.\n",
    }

    expect all_files() == before
  })
}

test "if every mapping is rejected, the weaver is told what to change" with scenarios {
  (options, verdict, advice) = each(
    ("-w 21 -s 2", "skips 3 threads", "Try --max-skip 3, or reword the phrase"),
    ("-w 8", "needs a width of 9", "The phrase and its mirror image need a --width of at least 9"),
  )
  with_tool(() => {
    result = run_command("Ada {options}")
    expect result.exit_code == 1
    expect result.stdout.contains("cycle 1243     rejected: {verdict}\n")
    expect result.stderr == "coverlet: every mapping was rejected. {advice}.\n"
    expect read_file("coverlet/cloth.svg") is none and read_file("coverlet/draft.svg") is none
  })
}

test "if the borders leave no field, the needed widths include them" with scenarios {
  width = each(1, 21, 24, 25)
  length = each("", "--length 26")
  with_tool(() => {
    result = run_command("Elizabeth --width {width} --border 12 {length}")
    expect result.exit_code == 1 and result.stdout == golden("no_field.txt")
    expect result.stderr.ends_with("--width of at least 43.\n") and pictures() == (none, none)
    expect run_command("Elizabeth --width 42 --border 12 {length}").exit_code == 1
    expect run_command("Elizabeth --width 43 --border 12 {length}").exit_code == 0
  })
}

// In the first two cases another mapping is sound. In the others none is, but another needs less.
test "a named mapping that's rejected isn't woven, and the advice is for that mapping"
    with scenarios {
  (options, advice) = each(
    ("-w 21 -s 4", "Try --max-skip 5, or reword the phrase"),
    ("-w 12", "The phrase and its mirror image need a --width of at least 13"),
    ("-w 21 -s 2", "Try --max-skip 5, or reword the phrase"),
    ("-w 8 --border 4", "The phrase and its mirror image need a --width of at least 21"),
  )
  with_tool(() => {
    lines = run_command("Ada {options} -o unnamed").stdout.lines()[..18].join("\n")
    expect run_over_old_pictures("Ada {options} --mapping 'quarters 1234'") == CommandResult {
      exit_code: 1,
      stdout: "{lines.replace("  <- chosen", "")}\n",
      stderr: "coverlet: quarters 1234 was rejected. {advice}.\n",
    }
  })
}
