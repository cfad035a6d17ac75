// Masks the temporary names in a helper's command, so that it's the same in each trip.
//
// A word may have paths inside it, as --out=PATH and -IPATH:PATH do. But a name may have a
// delimiter in it too, as run-12:30/page.ps does. So a word is cut into pieces from its start, only
// as far as the user's patterns show that it has to be, and the rest of it is one path. Each of
// those is then masked as a file's name is. A word that --keep names any piece of is left alone.
import ./names { Naming, system_proc }

pub fn steady_command(command: Str, naming: Naming) -> Text {
  command.words().map(word => steady_word(word, naming)).join(" ")
}

fn steady_word(word: Str, naming: Naming) -> Text {
  pieces = pieces_of(word)
  if naming.kept.has(word) or pieces.any(piece => naming.kept.has(piece)) { return word }

  cut = pieces[..pieces_to_cut(word, pieces, naming)]
  start = cut.sum(piece => piece.size)
  (before, path) = (word[..start], word[start..])
  var steady = naming.steady_name(path)
  steady.insert(0, cut.map(piece => naming.steady_name(piece)).join(""))

  // A pattern that stands for the whole path has swallowed its closing quote.
  for quote in [`"`, "'"] {
    if before.ends_with(quote) and path.ends_with(quote) { steady.add(quote) }
  }

  with_steady_proc_names(steady, naming)
}

// Returns how many of the pieces come before the word's last path.
fn pieces_to_cut(word: Str, pieces: [Str], naming: Naming) -> Size {
  if has_named_pieces(word, pieces, naming) { return pieces.size - 1 }

  // A pattern matches in any folder, so an option before a path passes for one. The path is the
  // shortest ending that's set off from the rest, and that the same pattern matches.
  pattern = naming.temporary.find(word) else return 0
  var start = word.size
  for count in reverse 1..pieces.size {
    start -= pieces[count].size
    (before, path) = (word[..start], word[start..])
    if is_set_off(before, path) and naming.temporary.find(path) == pattern { return count }
  }

  0
}

// Returns true if the patterns name pieces in a way that the word as one path doesn't explain.
fn has_named_pieces(word: Str, pieces: [Str], naming: Naming) -> Bool {
  if pieces.any(piece => naming.names_folder_of(piece)) { return true }
  matches = pieces.count(piece => naming.temporary.has(piece))
  matches > 1
    or matches == 1 and not naming.temporary.has(word) and not naming.names_folder_of(word)
}

// Either the path plainly begins here, or it follows an option such as -o, --out= or pdf:. Only an
// option that ends in = may have a digit, since run-12: is the start of a made-up name.
fn is_set_off(before: Str, path: Str) -> Bool {
  if ["/", "./", "../"].any(top => path.starts_with(top)) { return true }
  not before.has('/')
    and opener(before) is not none
    and (before.cut('=').1 == "" or not before.bytes.any(byte => byte.is_digit()))
}

// What may come just before a path in a word. Names often have a shell's marks in them, so a word
// isn't cut at those.
type Opener = word_start | short_option | delimiter | shell_mark

const delimiters = ascii_set(`=:,;<>"'`)
const shell_marks = ascii_set("|&(`@")

// Returns what the start of a word ends in, if a path may follow it.
fn opener(before: Str) -> Opener? {
  match before.bytes {
    [] => :word_start
    ['-', letter] if letter.is_letter() => :short_option
    [.., last] if delimiters.has(last) => :delimiter
    [.., last] if shell_marks.has(last) => :shell_mark
    else => none
  }
}

// Cuts a word after a one-letter option, and on both sides of each delimiter.
fn pieces_of(word: Str) -> List<Str> {
  var pieces = List<Str>(), rest = word
  if opener(word.first_bytes(2)) is some(:short_option) {
    pieces.push(word[..2])
    rest = word[2..]
  }

  while rest.bytes.find_in(delimiters) is some(at) {
    pieces.extend([rest[..at], rest[at..=at]])
    rest = rest[at + 1..]
  }

  pieces.push(rest)
  pieces
}

// It takes no pattern to recognize a path in /proc, so one is looked for after every opener.
fn with_steady_proc_names(word: Str, naming: Naming) -> Text {
  var parts = List<Text>(), start = 0
  for part in word.split('/') {
    is_in_proc = word[..start].strip_suffix(system_proc) is some(before) and may_precede_top(before)
    parts.push(if is_in_proc { naming.steady_proc_name(part) } else { part })
    start += part.size + 1
  }

  parts.join("/")
}

// A path may begin with several slashes, as it does after file:, but not after an option's letter.
fn may_precede_top(before: Str) -> Bool {
  end = before.bytes.find_last_where(byte => byte != '/').map(at => at + 1) else 0
  opener(before[..end]) is some(found) and (found is not :short_option or end == before.size)
}
