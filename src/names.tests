import ./commands { steady_command }

fn steady(path: Str) -> Text { Naming {}.steady_name(path) }

test "the names that common tools make up are masked" {
  expect steady("/tmp/tmp.aB3dE9xQ1z") == "/tmp/tmp*"
  expect steady("/tmp/tmpab_cdefg.ps") == "/tmp/tmp*.ps"
  expect steady("/tmp/gs_x7Kq2p") == "/tmp/gs_*"
  expect steady("/tmp/ccAbCdEf.s") == "/tmp/*.s"
  expect steady("/var/tmp/job-4711/page-3.ps") == "/var/tmp/job-*/page-3.ps"
  expect steady("/dev/shm/3f2a-beef-77c1") == "/dev/shm/*"
  expect steady("/music/lilypond-tmp-8812345") == "/music/lilypond-tmp-*"
  expect steady("/music/score.pdf.4711.tmp") == "/music/score.pdf.*.tmp"
  expect steady("/music/score.x7Kq2p.part") == "/music/score.*.part"
  expect steady("/music/temp_4711.ps") == "/music/temp_*.ps"
  expect steady("/music/temp/4711.ps") == "/music/temp/*.ps"
  expect steady("/music/.tmp/4711.ps") == "/music/.tmp/*.ps"
  expect steady("/proc/4711/stat") == "/proc/*/stat"
}

test "ordinary names are left alone, so that page 2 isn't taken for page 1" {
  path = each("/music/page-2.pdf", "/music/template2.ly", "/tmp/score.pdf", "/tmp", "/", "", "/é/1")
  expect steady(path) == path
}

test "the user's patterns overrule the guess" {
  naming = Naming {
    temporary: Patterns.new(["draft-*"]),
    kept: Patterns.new(["/tmp/page-*", "draft-final"]),
  }

  expect naming.steady_name("/music/draft-17") == "draft-*"
  expect naming.steady_name("/music/draft-final") == "/music/draft-final"
  expect naming.steady_name("/tmp/page-2.pdf") == "/tmp/page-2.pdf"
}

test "only a marked file is a log" {
  expect not Naming {}.is_log("/music/run.log")

  naming = Naming { logs: Patterns.new(["*.log", "./out/trace", "/var/log/**"]) }
  expect naming.is_log(each("/music/run.log", "/music/out/trace", "/var/log/a/b", "/.a/.b.log"))
  expect not naming.is_log(each("/music/score.pdf", "/music/trace", "/music/var/log/a"))
}

test "a path with pattern characters in it can be marked" {
  path = each("/m/run[1].log", "/m/*?", `/m/{a, b}`, "/m/+(x)", `/m/a\b`)
  naming = Naming { logs: Patterns.new([literal_pattern(path)]) }
  expect naming.is_log(path) and not naming.is_log("/m/run1.log")
}

expect Patterns.new(["logs/"]) fails BadPattern { pattern: "logs/", .. }

test "any name can be masked, and keeps its depth" (name: Text) {
  path = "/tmp/{name}"
  expect steady(path).count("/") == path.count("/")
}

type Mark = plain | temporary | kept | both

// The path has two folders and a file, and each has its own patterns.
test "a pattern decides for the name that it matches, at any depth of a file's or a helper's path" {
  marks = [each(Mark.all), each(Mark.all), each(Mark.plain, Mark.temporary)]
  spellings = each(
    ["a-*", "b-*", "c-*"],
    ["m/a-*", "a-*/b-*", "b-*/c-*"],
    ["/m/a-*", "/m/*/b-*", "/m/**/c-*"],
  )
  var temporary = List<Text>(), kept = List<Text>()
  for at, mark in marks {
    if mark is :temporary | :both { temporary.push(spellings[at]) }
    if mark is :kept | :both { kept.push(spellings[at]) }
  }

  naming = Naming { temporary: Patterns.new(temporary), kept: Patterns.new(kept) }
  path = "/m/a-1/b-1/c-1"
  for at, letter in ["a", "b", "c"] {
    // Files that match are one name wherever they are, but only below the last folder that's kept.
    is_merged = marks[2] is :temporary and not marks[at..].any(mark => mark is :kept | :both)
    is_same = marks[at] is :temporary or is_merged
    other = path.replace("{letter}-1", "{letter}-2")
    expect (naming.steady_name(path) == naming.steady_name(other)) == is_same
    for form in ["@", "--out=@", "-o@", "--in=x.ps,@", `-c cat >"@"`, "-I@:@"] {
      masked_commands =
        [path, other].map(name => steady_command("gs " + form.replace("@", name), naming))
      expect (masked_commands[0] == masked_commands[1]) == is_same
    }
  }
}

test "a name in proc is masked just when that's the system's /proc, in a path or in a command" {
  above = each("", "/data", "data", ".", "/m/proc", "/m/a.b", "/proc/sys")
  below = each("#", "#/status", "page-#.pdf")
  paths = ["1", "2"].map(number => "{above}/proc/{below.replace("#", number)}")
  expect (steady(paths[0]) == steady(paths[1])) == above.is_empty()
  for form in ["@", "--in=@", "-f@", "file://@", "/m/a.ly:@", "-c cat<@;true", `"@"`, "true|@"] {
    masked_commands = paths.map(path => steady_command("gs " + form.replace("@", path), Naming {}))
    expect (masked_commands[0] == masked_commands[1]) == above.is_empty()
  }
}

test "no folder above it makes a file's proc the system's" (folder: Text) {
  paths = [1, 2].map(number => "/m/{folder}/proc/{number}")
  expect steady(paths[0]) != steady(paths[1])
}
