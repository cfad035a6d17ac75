import file_details
import io
import system { FakeDisk }

with Fs, Disk, FileInfo, FileControl = FakeDisk.new()

test "the named outputs that exist now are listed by their real paths, each once" {
  var named = NamedOutputs.new(["/m/late", "/link", "/m/out", "/m/out/", "/m/score.pdf"])
  for name in ["/m/out/1.pdf", "/m/score.pdf"] { Fs.files[name] = "pages".bytes }
  file_details.make_symlink("/m/out", "/link")
  expect named.resolve() == Targets { folders: ["/m/out"], files: ["/m/score.pdf"] }
  io.make_folders("/m/late")
  expect named.resolve().folders == ["/m/late", "/m/out"]
}
