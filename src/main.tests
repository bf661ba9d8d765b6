// These tests run the real main on a simulated machine.
import server/scenarios { CommandResult, run_command }

fn with_tool(scene: fn()) { scenarios.run(main, autostart: false, scene) }

test "a phrase with nothing to weave is refused" with scenarios {
  with_tool(() => {
    expect run_command("'?!' -w 99")
      == CommandResult { exit_code: 2, stderr: "coverlet: the phrase has no letters or digits\n" }
  })
}

test "a missing or impossible number is refused" with scenarios {
  options = each("", "-w 0", "-w -5", "-w wide", "-w 99 -s 0", "-w 99999999999999999999")
  with_tool(() => { expect run_command("Ada {options}").exit_code == 2 })
}

test "the report compares the mappings, and spells out the chosen one" with scenarios {
  with_tool(() => {
    result = run_command("Ada --width 21")
    expect result.exit_code == 0
    expect result.stdout.starts_with("""
      cycle 1234     clarity 31.9%, longest skip 7
      cycle 1243     clarity 15.0%, longest skip 3
      """)
    expect result.stdout.contains("quarters 1234  clarity 41.7%, longest skip 5  <- chosen\n")
    expect result.stdout.contains("""
      Shaft 1: ABCDEFG
      Shaft 2: HIJKLMN
      Shaft 3: OPQRSTU
      Shaft 4: VWXYZ

      Column  1  2  3  4  5  6  7  8  9  10  11  12
      Letter  A  +  D  +  A  +  +  +  A  +   D   +
      Shaft   1  4  1  2  1  2  3  2  1  2   1   4
      Row     D  D  A  A  A  B  B  A  A  A   D   D

      The phrase is in columns 1-7, and then mirrored. A + marks an added thread.
      Thread columns 9-12, then 1-12, then 1-5: 21 threads.
      Weave rows 9-12, then 1-12, then 1-4: 20 rows.
      Follow each row with one of thin yarn (tabby), lifting 1 and 3, then 2 and 4, in turn.
      Row A lifts 3 and 4, B lifts 1 and 4, C lifts 1 and 2, D lifts 2 and 3.
      """)
  })
}

test "if every mapping is rejected, the weaver is told what to change" with scenarios {
  (options, verdict, advice) = each(
    ("-w 21 -s 2", "skips 3 threads", "Try --max-skip 3, or reword the phrase"),
    ("-w 8", "needs a width of 9", "The phrase and its mirror image need a --width of at least 9"),
  )
  with_tool(() => {
    result = run_command("Ada {options}")
    expect result.exit_code == 1
    expect result.stdout.contains("cycle 1243     rejected: {verdict}\n")
    expect result.stderr == "coverlet: every mapping was rejected. {advice}.\n"
  })
}
