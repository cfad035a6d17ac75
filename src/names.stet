// Decides which files are logs, and gives temporary files names that stay the same from one trip
// round a loop to the next.
import glob

// Shell patterns that the user gave. One that doesn't begin with a slash matches in any folder.
pub type Patterns { patterns: List<(Text, glob.Pattern)> = [] }

pub data BadPattern { pattern: Text, reason: glob.Error }

pub fn Patterns.new(texts: [Text]) -> Patterns {
  var patterns = List<(Text, glob.Pattern)>()
  for text in texts {
    anywhere = if text.starts_with("/") { text } else { "**/" + text.trim_prefix("./") }
    pattern = glob.Pattern.read(anywhere, glob.Options {}) catch reason {
      fail BadPattern { pattern: text, reason }
    }

    patterns.push((text, pattern))
  }

  Patterns { patterns }
}

// Returns a pattern that matches just this path.
pub fn literal_pattern(path: Str) -> Text {
  var pattern = ""
  for char in path.chars {
    if char is '*' | '?' | '[' | '{' | '}' | '(' | ',' | ' ' | '\\' { pattern.push('\\') }
    pattern.push_char(char)
  }

  pattern
}

// Returns the first pattern that matches, as the user wrote it.
pub fn Patterns.find(self, path: Str) -> Text? {
  for (text, pattern) in @patterns {
    if pattern.matches(path) { return text }
  }

  none
}

pub fn Patterns.has(self, path: Str) -> Bool { @find(path) is not none }

pub data Naming {
  logs: Patterns = Patterns.new([]),
  temporary: Patterns = Patterns.new([]),
  kept: Patterns = Patterns.new([]),  // These are never temporary, whatever they look like.
}

pub fn Naming.is_log(self, path: Str) -> Bool { @logs.has(path) }

// Returns true if any name on the path is masked, even that of a folder far above the file.
pub fn Naming.is_temporary(self, path: Str) -> Bool { @steady_name(path) != path }

// Returns the path, with a star in place of each part that seems to be made up afresh each time.
// The names in its first `fixed` bytes are known not to be.
pub fn Naming.steady_name(self, path: Str, fixed: Size = 0) -> Text {
  if @kept.has(path) { return path }
  pattern = @temporary.find(path) else return @steady_parts(path, fixed)

  // All the files that match are one name, unless they're in different folders that are kept.
  kept_folder = folders_of(path).last_where(folder => folder.size <= fixed or @kept.has(folder))
    else return pattern
  "{@steady_parts(kept_folder, fixed)}/{last_part(pattern)}"
}

// Judges each name on the path by itself.
fn Naming.steady_parts(self, path: Str, fixed: Size) -> Text {
  var parts = List<Text>(), parent = "", start = 0
  for part in path.split('/') {
    so_far = path[..start + part.size]
    parts.push(
      if part.is_empty() or so_far.size <= fixed or @kept.has(so_far) {
        part
      } else if @temporary.find(so_far) is some(pattern) {
        last_part(pattern)
      } else if path[..start] == system_proc {
        @steady_proc_name(part)
      } else if scratch_folders.has(parent) or says_temporary(part) {
        masked(part)
      } else {
        part
      }
    )

    parent = part
    start = so_far.size + 1
  }

  parts.join("/")
}

// Returns the path of each folder that's named on the way, from the top down.
fn folders_of(path: Str) -> List<Str> {
  var folders = List<Str>()
  for at, byte in path.bytes {
    if byte == '/' and at > 0 { folders.push(path[..at]) }
  }

  folders
}

pub fn last_part(path: Str) -> Str { path.cut_last('/').1 else path }

// Returns true if --temp or --keep matches a folder on the path.
pub fn Naming.names_folder_of(self, path: Str) -> Bool {
  folders_of(path).any(folder => @kept.has(folder) or @temporary.has(folder))
}

pub const system_proc = "/proc/"

// Masks a name that's directly in /proc. Those are process ids, which change with each helper.
pub fn Naming.steady_proc_name(self, name: Str) -> Text {
  if @kept.has("{system_proc}{name}") { name } else { masked(name) }
}

const scratch_folders: List<Text> = ["tmp", ".tmp", "temp", "shm"]
const separators = ascii_set("._-=")

fn says_temporary(name: Str) -> Bool {
  name.ends_with(".part")
    or name.split_in(separators).any(word => word.starts_with("tmp") or word == "temp")
}

// Keeps the plain words at the start of a name, and its extension.
fn masked(name: Str) -> Text {
  (stem, extension) = split_extension(name)

  // What follows this prefix may be all small letters, and so look like a word.
  if stem.starts_with("tmp") and stem != "tmp" { return "tmp*{extension}" }

  generated = stem.bytes.find_where(byte => byte is '0'..='9' | 'A'..='Z') else return name
  separator = stem.bytes[..generated].find_last_where(byte => separators.has(byte))
  prefix = if separator is some(at) { stem[..=at] } else { "" }
  "{prefix}*{extension}"
}

// The random ending of a name such as score.x7Kq2p isn't an extension.
fn split_extension(name: Str) -> (Str, Str) {
  (stem, some(ending)) = name.cut_last('.') else return (name, "")
  is_extension = 1 <= ending.size <= 4 and ending.bytes.all(byte => byte is 'a'..='z')
  if is_extension { (stem, name[stem.size..]) } else { (name, "") }
}
