// Where the pictures go, and what becomes of whatever was there.
import file_details
import io
import server/scenarios {
  CommandResult, check_concurrent, main_host, read_file, run_command, write_file,
}
import ../main { all_files, check_report, mode_of, pictures, with_tool }

fn set_mode(path: Path, mode: Int) {
  main_host().run_function(() => file_details.chmod(path, mode))
}

fn make_link(target: Path, at: Path) {
  main_host().run_function(() => file_details.make_symlink(target, at))
}

test "both pictures are saved in the folder that's named, which is made if need be" with scenarios {
  with_tool(() => {
    check_report("-w 81 -s 5 -o gifts/mary -- '-Mary & Jo-'", "dashes.txt")
    for name in ["draft", "cloth"] {
      expect read_file("gifts/mary/{name}.svg") is some(picture)
        and picture.contains("<title>-Mary &amp; Jo-: the {name}<")
    }

    expect pictures() == (none, none)
  })
}

test "the folder itself may be a link" with scenarios {
  (link, options): (Path, Text) = each(("coverlet", ""), ("latest", "-o latest"))
  with_tool(() => {
    expect run_command("Ann -w 21 -o gifts").exit_code == 0
    make_link("gifts", link)
    expect run_command("Bob -w 21 {options}").exit_code == 0
    expect read_file("gifts/draft.svg") is some(draft) and draft.contains("<title>Bob: ")
    expect read_file("gifts/cloth.svg") is some(cloth) and cloth.contains("<title>Bob: ")
  })
}

test "the folder's name can't send commands to the terminal" with scenarios {
  with_tool(() => {
    expect run_command("Ada -w 21 -o 'Ada\u{1b}[2J'").stdout.ends_with(" in Ada\u{fffd}[2J\n")
  })
}

test "a picture that can't be saved is reported" with scenarios {
  with_tool(() => {
    write_file("taken", "a file, where the folder should go")
    result = run_command("Ada -w 21 -o taken")
    expect result.exit_code == 3
    expect result.stderr.starts_with("coverlet: \"taken")
  })
}

test "a run that's refused leaves the old pictures alone" with scenarios {
  (arguments, exit_code) = each(("Jo -w 2", 1), ("Jo -w 15 -s 2", 1), ("'?!' -w 15", 2))
  with_tool(() => {
    expect run_command("Ada -w 21").exit_code == 0
    before = pictures()
    expect run_command(arguments).exit_code == exit_code
    expect pictures() == before
  })
}

test "two runs at once leave the draft and the cloth of just one" with scenarios {
  with_tool(() => check_concurrent("Ada -w 21", "Jo -w 15"))
}

test "a run that's cut short never leaves a draft beside another run's cloth" with scenarios {
  with_tool(() => {
    expect run_command("Jo -w 15").exit_code == 0
    wanted = pictures()
    expect run_command("Ada -w 21").exit_code == 0
    before = pictures()

    result = simulate(() => run_command("Jo -w 15"))
    left = pictures()
    expect left == before or left == (before.0, none) or left == (wanted.0, none) or left == wanted
    if result.exit_code == 0 { expect left == wanted }
  })
}

test "a run that runs out of room changes nothing, so a private cloth stays private"
    with scenarios {
  room = each(0..13) * 1000  // The two pictures take about 10,000 bytes.
  with_tool(() => {
    expect run_command("Ann -w 21").exit_code == 0
    set_mode("coverlet/cloth.svg", 0o600)
    before = all_files()
    main_host().edit_disk(disk => { disk.free_bytes = room })
    if run_command("Bob -w 21").exit_code != 0 { expect all_files() == before }
    expect mode_of("coverlet/cloth.svg") == 0o600
  })
}

test "a private cloth stays private" with scenarios {
  with_tool(() => {
    expect run_command("Ann -w 61").exit_code == 0
    set_mode("coverlet/cloth.svg", 0o600)
    expect run_command("Bob -w 61").exit_code == 0
    expect mode_of("coverlet/cloth.svg") == 0o600
  })
}

test "a run that's refused for write-protected pictures leaves them both" with scenarios {
  folder_mode = each(0o755, 0o555)
  with_tool(() => {
    expect run_command("Ann -w 61").exit_code == 0
    set_mode("coverlet", folder_mode)
    set_mode("coverlet/draft.svg", 0o444)
    set_mode("coverlet/cloth.svg", 0o444)
    before = pictures()
    expect run_command("Bob -w 61") == CommandResult {
      exit_code: 3,
      stderr: "coverlet: \"coverlet/draft.svg\": access is denied\n",
    }

    expect pictures() == before
  })
}

test "a run that's refused for a folder in the draft's place leaves the cloth" with scenarios {
  with_tool(() => {
    write_file("coverlet/draft.svg/note.txt", "kept\n")
    write_file("coverlet/cloth.svg", "<svg/>\n")
    for (options, named) in [("", "draft.svg"), ("--out coverlet/cloth.svg", "cloth.svg")] {
      result = run_command("Bob --width 61 {options}")
      expect result.exit_code == 3 and result.stdout == "" and result.stderr.contains(named)
      expect read_file("coverlet/cloth.svg") == "<svg/>\n"
    }
  })
}

test "pictures that I've kept, and linked to, aren't overwritten" with scenarios {
  with_tool(() => {
    expect run_command("Ann -w 61").exit_code == 0
    before = pictures()
    for name in ["draft.svg", "cloth.svg"] {
      main_host().run_function(() => io.rename("coverlet/{name}", "coverlet/ann-{name}"))
    }

    make_link("ann-draft.svg", "coverlet/draft.svg")
    make_link("ann-cloth.svg", "coverlet/cloth.svg")
    result = run_command("Bob -w 61")
    expect (read_file("coverlet/ann-draft.svg"), read_file("coverlet/ann-cloth.svg")) == before
    expect result.exit_code == 3 and result.stdout == "" and result.stderr.contains("draft.svg")
  })
}

// What a run may find under a picture's name.
table Occupant      | mode: Int? | is_refused: Bool {
  nothing           | none       | false
  private           | 0o600      | false
  shared_with_group | 0o664      | false
  write_only        | 0o200      | false
  protected         | 0o444      | true
  sealed            | 0o000      | true
  empty_folder      | none       | true
  full_folder       | none       | true
  link_to_kept      | none       | true
  link_to_outside   | none       | true
  link_to_folder    | none       | true
  link_to_draft     | none       | true
  broken_link       | none       | true
}

fn Occupant.put_at(self, path: Path) {
  match self {
    :nothing => {}
    :private | :shared_with_group | :write_only | :protected | :sealed =>
      write_file("{path}", "old")
    :empty_folder => main_host().run_function(() => io.make_folders(path))
    :full_folder => write_file("{path}/note.txt", "kept")
    :link_to_kept => {
      write_file("coverlet/kept.svg", "kept")
      make_link("kept.svg", path)
    }
    :link_to_outside => {
      write_file("outside.svg", "kept")
      make_link("../outside.svg", path)
    }
    :link_to_folder => make_link(".", path)
    :link_to_draft => make_link("draft.svg", path)  // In the draft's place, this is a loop.
    :broken_link => make_link("missing.svg", path)
  }

  if @mode is some(mode) { set_mode(path, mode) }
}

test "whatever is in the pictures' places, a run replaces both in their modes, or changes nothing"
    with scenarios {
  places: List<(Path, Occupant)> = [
    ("coverlet/draft.svg", each(Occupant.all)),
    ("coverlet/cloth.svg", each(Occupant.all)),
  ]
  with_tool(() => {
    main_host().run_function(() => io.make_folders("coverlet"))
    for (path, occupant) in places { occupant.put_at(path) }
    before = all_files()
    result = run_command("Bob -w 21")
    if places.first_where(((_, occupant)) => occupant.is_refused) is some((path, _)) {
      expect all_files() == before
      expect result.exit_code == 3 and result.stdout == ""
      expect result.stderr.lines().size == 1 and result.stderr.contains("{path}")
    } else {
      expect result.exit_code == 0
      expect main_host().run_function(() => io.list_names("coverlet")) == ["cloth.svg", "draft.svg"]
      for (path, occupant) in places {
        expect read_file("{path}") is some(picture) and picture.contains("<title>Bob: ")
        expect mode_of(path) == (occupant.mode else 0o644)
      }
    }
  })
}
