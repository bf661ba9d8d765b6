// The phrase as both pictures' titles show it.
import shlex
import system
import server/scenarios { run_command }
import ../main { check_report, pictures, with_tool }

pub fn check_titles(title: Str) {
  (some(draft), some(cloth)) = pictures() else panic("they were saved")
  expect draft.contains("<title>{title}: the draft<") and draft.contains(">{title}</text>")
  expect cloth.contains("<title>{title}: the cloth<")
}

test "an old form of a kanji stays in the titles, and is woven as the modern one" with scenarios {
  with_tool(() => {
    check_report("大\u{fa10} --width 61", "otsuka.txt")
    check_titles("大\u{fa10}")
  })
}

test "a direction mark leaves no gap in the titles" with scenarios {
  with_tool(() => {
    plain = run_command("Sara -w 61")
    expect run_command("Sa\u{200e}ra -w 61") == plain
    check_titles("Sara")
  })
}

// Unicode's composed form would replace, join or reorder many of these.
table TitlePart      | typed: Str         | shown: Str {
  letter             | "e"                | "e"
  acute              | "\u{301}"          | "\u{301}"
  dot_below          | "\u{323}"          | "\u{323}"
  old_kanji          | "\u{fa10}"         | "\u{fa10}"
  angstrom           | "\u{212b}"         | "\u{212b}"
  jamo               | "\u{1100}\u{1161}" | "\u{1100}\u{1161}"
  filler             | "\u{3164}"         | "\u{3164}"
  joiner             | "\u{200d}"         | "\u{200d}"
  private_use        | "\u{10fe80}"       | "\u{10fe80}"
  ampersand          | "&"                | "&amp;"
  direction_mark     | "\u{61c}"          | ""
  direction_override | "\u{202e}"         | ""
  direction_isolate  | "\u{2066}"         | ""
  space              | " "                | " "
  tab                | "\t"               | " "
}

type TitleParts = List<TitlePart> where it.size <= 10

fn check_title_of(parts: [TitlePart]) {
  typed = parts.map(part => part.typed).join("") + "n"
  expect run_command("{shlex.quote(system.decode_file_name(typed))} -w 99 -s 99").exit_code == 0
  check_titles("{parts.map(part => part.shown).join("")}n".words().list().join(" "))
}

test "both titles show each visible character as it was typed" (parts: TitleParts) with scenarios {
  with_tool(() => check_title_of(parts))
}

test "both titles show each awkward character as it was typed, between spaces too" with scenarios {
  part = each(TitlePart.all)
  with_tool(() => check_title_of([:letter, :space, part, :space]))
}
