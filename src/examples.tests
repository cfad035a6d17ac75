// Short ways to write the files that tests need.
import ./state { Departure, File, Finding }

pub fn reads(name: Str, offset: Int) -> File { File { name, access: :reading, offset } }
pub fn writes(name: Str, size: Int) -> File { File { name, access: :writing, offset: size, size } }
pub fn closed(name: Str, size: Int) -> File { File { name, access: :closed, size } }
pub fn departed(name: Str, usual: Int) -> Departure { Departure { name, usual } }
pub fn finding(name: Str, size: Int) -> Finding { Finding { file: closed(name, size) } }
