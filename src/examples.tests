// Short ways to write the files that tests need.
import ./state { File, Finding }

pub fn reads(name: Str, offset: Int) -> File { File { name, access: :reading, offset } }
pub fn writes(name: Str, size: Int) -> File { File { name, access: :writing, offset: size, size } }
pub fn closed(name: Str, size: Int) -> File { File { name, access: :closed, size } }
pub fn gone(name: Str, size: Int) -> File { File { name, access: :gone, size } }
pub fn finding(name: Str, size: Int) -> Finding { Finding { file: closed(name, size) } }
