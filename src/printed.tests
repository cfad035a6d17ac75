// Reads what a watcher has printed, in the tests of the whole program.
import server/scenarios { HostProcess }

pub fn has_said(watcher: HostProcess, text: Str) -> Bool { watcher.stdout().contains(text) }

// Returns the word that tells each verdict apart, such as "nowhere".
pub fn verdicts(watcher: HostProcess) -> List<Text> {
  words: List<Text> = ["nowhere", "trapped", "changing", "unreadable", "ended"]
  printed = watcher.stdout()
  printed.lines()
    .filter(line => line.starts_with("Process "))
    .flat_map(line => words.filter(word => line.contains(word)))
}

// Returns the lines of each step of the loop that was printed.
pub fn steps(watcher: HostProcess) -> List<List<Text>> {
  printed = watcher.stdout()
  listing = printed.split_text("\n\n").get(1) else panic("no loop was printed")
  var found = List<List<Text>>()
  for line in listing.lines() {
    if not line[..5].is_blank() { found.push([]) }
    found[found.size - 1].push(line[5..])
  }

  found
}
