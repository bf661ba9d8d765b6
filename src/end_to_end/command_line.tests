// What --help says, and which command lines are refused.
import shlex
import system
import server/scenarios { CommandResult, run_command }
import ../main { golden, name_on, run_over_old_pictures, with_tool }

test "--help gives the limits of the width, border, length and sett" with scenarios {
  (option, limits) = each(
    ("--width THREADS", "(1 to 250000"),
    ("--border THREADS", "(4 to 1000"),
    ("--length ROWS", "(2 to 250000"),
    ("--sett THREADS", "(1 to 200"),
  )
  with_tool(() => {
    expect run_command("--help").stdout
      .lines()
      .any(line => line.contains(option) and line.contains(limits))
  })
}

test "--help explains how to name a mapping" with scenarios {
  with_tool(() => {
    help = run_command("--help").stdout
    expect help.contains("--mapping NAME") and help.contains(`"zigzag 1234"`)
  })
}

// A bad command line prints only its error, and touches neither picture.
fn check_refused(arguments: Str, message: Str) {
  expect run_over_old_pictures(arguments)
    == CommandResult { exit_code: 2, stderr: "coverlet: {message} (see --help)\n" }
}

test "a phrase with nothing to weave is refused" with scenarios {
  typed = each("?!", "\u{3164}\u{640} ⑴")
  with_tool(() => {
    expect run_command("'{typed}' -w 99")
      == CommandResult { exit_code: 2, stderr: "coverlet: the phrase has no letters or digits\n" }
  })
}

type HighByte = u8 where it >= 128

test "a phrase with a byte that can't be read is refused, wherever it is" (byte: HighByte)
    with scenarios {
  (before, after) = each(("", "Ada"), ("Zoë", "Юля"), ("Ada ", ""), ("", ""))
  typed = "{before}{system.decode_file_name([byte])}{after}"
  with_tool(() => check_refused("{shlex.quote(typed)} -w 99", "PHRASE: isn't UTF-8"))
}

test "a missing or impossible number is refused" with scenarios {
  (options, message) = each(
    ("", "--width is needed"),
    ("-w wide", "--width has to be an integer"),
    ("-w 99 -s 0", "--max-skip must be at least 1"),
  )
  with_tool(() => check_refused("Ada {options}", message))
}

test "a number is refused outside its limits, and the error gives them" with scenarios {
  (others, option, least, most) = each(
    ("", "--width", 1, 250000),
    ("-w 121", "--border", 4, 1000),
    ("-w 121", "--length", 2, 250000),
    ("-w 121", "--sett", 1, 200),
  )
  value = each(
    "{least - 1}",
    "{most + 1}",
    "0",
    "-5",
    "-7",
    "1000000000000",
    "{Int.max_value()}",
    "9".repeat(20),
    "9".repeat(30),
    "-{"9".repeat(30)}",
  )
  with_tool(
    () => check_refused("Ada {others} {option} {value}", "{option} must be {least} to {most}")
  )
}

type TooWide = Int where it > 250000

test "any width over the limit is refused, even one that no Int can hold" (width: TooWide)
    with scenarios {
  zeros = "0".repeat(each(0, 20, 60))
  with_tool(() => check_refused("Ada -w {width}{zeros}", "--width must be 1 to 250000"))
}

test "a length is refused outside the limits for its border, and the error gives those"
    with scenarios {
  length = each(-1, 0, 1, 2, 24, 25, 250001)
  with_tool(
    () => check_refused("Ada -w 121 --border 12 --length {length}", "--length must be 26 to 250000")
  )
}

test "a length that no Int can hold gets the limits of a piece with no border" with scenarios {
  with_tool(
    () => check_refused(
      "Ada -w 121 --border 12 --length {"9".repeat(30)}",
      "--length must be 2 to 250000",
    )
  )
}

test "a length's limits are tested only once the other options have been read" with scenarios {
  with_tool(() => check_refused("Ada -w 121 --length 0 --sett 0", "--sett must be 1 to 200"))
}

test "a name that's no mapping's is refused, and the error lists the 18 that are printed"
    with scenarios {
  name = each("zigzag", "'Zigzag 1234'", "''", "", "'zigzag 1234 '", "-zigzag")
  names = golden("runner_up.txt").lines()[..18].map(line => "\"{name_on(line)}\"").join(", ")
  with_tool(() => check_refused("Ada -w 121 --mapping {name}", "--mapping must be one of {names}"))
}

test "a mapping without its quotes is refused, since its number counts as a second phrase"
    with scenarios {
  with_tool(
    () => check_refused(
      "Ada -w 121 --mapping zigzag 1234",
      "too many arguments for PHRASE: expected 1",
    )
  )
}
