// Which characters get threads, and how they're labeled in the tables and the key.
import shlex
import server/scenarios { run_command }
import ../main { check_report, with_tool }
import ./titles { check_titles }

test "the key lists the phrase's digits and its letters beyond A to Z" with scenarios {
  (arguments, file) = each(
    ("'Margaret Ann 1952' --width 241", "margaret.txt"),
    ("'Zoë Søren Noël 2002' --width 241", "zoe.txt"),
    ("Hawaiʻi --width 121", "hawaii.txt"),
  )
  with_tool(() => check_report(arguments, file))
}

test "the numerals of any script are woven, and are in the key" with scenarios {
  (typed, file) = each(("二〇二七年", "date.txt"), ("ሰላም ፲፱፻ ½", "ethiopic.txt"))
  with_tool(() => check_report("'{typed}' --width 61", file))
}

test "a Hebrew or a Korean name has its letters in their columns" with scenarios {
  (arguments, file) = each(("שרה --width 41", "hebrew.txt"), ("김민수 --width 61", "korean.txt"))
  with_tool(() => check_report(arguments, file))
}

test "a blank or a stretching stroke gets no thread, but stays in the titles" with scenarios {
  (typed, file) = each(("Ann\u{3164}Lee", "ann_lee.txt"), ("محـــمد", "stretched.txt"))
  with_tool(() => {
    check_report("'{typed}' --width 61", file)
    check_titles(typed)
  })
}

test "a pasted name is woven as it reads, and titled as it was typed" with scenarios {
  (typed, file) =
    each(("Griﬃn", "griffin.txt"), ("Henry Ⅷ", "henry.txt"), ("Ａｄａ OʼBrien™", "obrien.txt"))
  with_tool(() => {
    check_report("'{typed}' --width 121", file)
    check_titles(typed)
  })
}

table Pasted   | typed: Str | plain: Str {
  ligature     | "ﬃ"        | "ffi"
  digraph      | "ǆ"        | "dž"
  roman        | "Ⅷ"        | "VIII"
  full_width   | "Ａ"       | "A"
  script       | "𝓮"        | "e"
  squared      | "²"        | "2"
  circled      | "⑳"        | "20"
  apostrophe   | "ʼ"        | "'"
  loose_accent | "\u{301}"  | "\u{301}"
  hebrew       | "ש"        | "ש"
  blank        | "\u{3164}" | ""
  stretch      | "\u{640}"  | ""
  trademark    | "™"        | "™"
  space        | " "        | " "
}

type Pastes = List<Pasted> where it.size <= 6

test "any pasted phrase gets the same answer as its plain spelling" (parts: Pastes) with scenarios {
  typed = shlex.quote(parts.map(part => part.typed).join(""))
  plain = shlex.quote(parts.map(part => part.plain).join(""))
  with_tool(() => {
    expect run_command("{typed} -w 99") == run_command("{plain} -w 99")
  })
}
