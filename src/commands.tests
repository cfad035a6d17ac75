import ./names { Patterns }

test "a helper's temporary arguments are masked" {
  expect steady_command("gs -sOutputFile=/tmp/gs_x7Kq2p page-2.ps", Naming {})
    == "gs -sOutputFile=/tmp/gs_* page-2.ps"
}

test "--keep and --temp apply to a path that's joined to a helper's option" {
  naming = Naming { temporary: Patterns.new(["draft-*"]), kept: Patterns.new(["/tmp/page-*"]) }
  expect steady_command("gs -sOutputFile=/tmp/page-2.pdf", naming)
    == "gs -sOutputFile=/tmp/page-2.pdf"
  expect steady_command("gs -sOutputFile=draft-17.ps", naming) == "gs -sOutputFile=draft-*"
}

test "the user's patterns tell two commands apart just as they do the paths in them" {
  naming = Naming {
    temporary: Patterns.new(["draft-*", "/m/work/*.ps", "page-*"]),
    kept: Patterns.new(["/tmp/page-*.pdf", "tmp-final-*"]),
  }

  (path, is_temporary) = each(
    ("draft-#", true),
    ("/m/draft-#.ps", true),
    ("/m/work/#.ps", true),
    ("/tmp/page-#.pdf", false),
    ("tmp-final-#", false),
    ("/m/score-#.pdf", false),
  )

  form = each("@", "--out=@", "-o@", "pdf:@", "--in=a.ps,@", "-c cat<@;true", `-c cat >"@"`, "'@'")
  commands = ["1", "2"].map(number => "gs " + form.replace("@", path.replace("#", number)))
  expect (steady_command(commands[0], naming) == steady_command(commands[1], naming))
    == is_temporary
}

test "a folder's pattern changes just its own name, and the guess goes on below it" {
  naming = Naming {
    temporary: Patterns.new(["work/lily-*", "*.aux"]),
    kept: Patterns.new(["tmp/page-*", "final.pdf"]),
  }

  (word, steady_word) = each(
    ("/m/work/lily-078_9_ik/page-2.ps", "/m/work/lily-*/page-2.ps"),
    ("/m/work/lily-abc/tmpxyz.ps", "/m/work/lily-*/tmp*.ps"),
    ("/m/work/lily-abc/final.pdf", "/m/work/lily-abc/final.pdf"),
    ("/m/work/lily-12:30/page.ps", "/m/work/lily-*/page.ps"),
    ("--out=work/lily-abc/", "--out=work/lily-*/"),
    ("-I/m/work/lily-a:work/lily-b", "-Iwork/lily-*:work/lily-*"),
    ("/m/tmp/page-1/tmpxyz.ps", "/m/tmp/page-1/tmp*.ps"),
    ("/m/tmp/page-1/x/7.aux", "/m/tmp/page-1/*.aux"),
  )

  expect steady_command(word, naming) == steady_word
}

test "a helper's option is shown before an absolute path, unless the pattern names the option" {
  naming = Naming { temporary: Patterns.new(["work/lily-*/*", "--pass=*"]) }
  expect steady_command("gs -sOutputFile=/music/work/lily-7/p.pdf --pass=7", naming)
    == "gs -sOutputFile=work/lily-*/* --pass=*"
}

test "what's around a temporary path in a word is shown, however the path is spelled" {
  pattern = each("work/lily-*/*", "*.pdf", "lily-*/p.pdf")
  naming = Naming { temporary: Patterns.new([pattern]) }
  path = each("", "./", "../music/", "/", "/music/") + "work/lily-7/p.pdf"
  for form in ["@", "--out=@", "-o@", "of=@", "pdf:@", "--in=/m/a.ly,@", `cat>"@"`, "-I@:@"] {
    // This may be one path, with a comma in a folder's name.
    if form == "--in=/m/a.ly,@" and path.starts_with("work") and not pattern.starts_with("work") {
      continue
    }

    expect steady_command(form.replace("@", path), naming) == form.replace("@", pattern)
  }
}

test "a name with a delimiter in it is still masked whole" {
  naming = Naming { temporary: Patterns.new(["*.ps"]) }
  option = each("", "--out=")
  expect steady_command(option + each("run-12:30.ps", "/m/12:30/a.ps", "/m/a=1,b=2.ps"), naming)
    == option + "*.ps"
}

test "--keep applies to a process's folder in a helper's option" {
  naming = Naming { kept: Patterns.new(["/proc/1"]) }
  expect steady_command("cat -f/proc/1/stat,/proc/2/stat", naming)
    == "cat -f/proc/1/stat,/proc/*/stat"
}

test "a path in /proc may follow a shell's mark, and may begin with several slashes" {
  (before, is_masked) = each(
    ("a|", true),
    ("a&", true),
    ("$(", true),
    ("`", true),
    ("@", true),
    ("/", true),
    ("file://", true),
    ("-f", true),
    ("-f/", false),
    ("a+", false),
  )

  id = if is_masked { "*" } else { "7" }
  expect steady_command("{before}/proc/7/stat", Naming {}) == "{before}/proc/{id}/stat"
}
