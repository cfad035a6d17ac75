// Remembers the greatest size that each output has had.
import ./state { File }

pub type Greatest { sizes: Map<Text, Int> = Map() }

pub fn Greatest.new() -> Greatest {
  claim every name: Text { result.size_of(name) == 0 }

  Greatest {}
}

// An output that hasn't been seen yet counts as empty.
pub fn Greatest.size_of(self, name: Str) -> Int { @sizes.get(name) else 0 }

pub spec fn has_grown(files: [File], greatest: Greatest) -> Bool {
  any file in files { file.is_output() and file.size > greatest.size_of(file.name) }
}

// Notes the outputs' sizes, and returns one that is larger than it has ever been.
pub fn Greatest.note(edit self, files: [File]) -> File? {
  claim (result is not none) == has_grown(files, old self)
  claim if result is some(file) { files.has(file) and has_grown([file], old self) }

  // The same sizes never count as growth again, even if the output shrinks in between.
  claim not has_grown(files, self)
  claim every name: Text { @size_of(name) >= (old self).size_of(name) }

  // Nor is the bar ever raised above a size that was seen.
  claim every name: Text {
    @size_of(name) == (old self).size_of(name) or any file in files {
      file.is_output() and file.name == name and file.size == @size_of(name)
    }
  }

  grown = files.first_where(file => file.is_output() and file.size > @size_of(file.name))
  for file in files {
    if file.is_output() and file.size > @size_of(file.name) { @sizes[file.name] = file.size }
  }

  grown
}
