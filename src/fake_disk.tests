// Changes files on a test's fake disk.
import io
import system { any_path }

// Writes a file of this size, and any folders on the way.
pub fn put(name: Str, size: Size) {
  io.make_folders(any_path(name.cut_last('/').0), durable: false)
  io.save(any_path(name), List.filled(size, u8(0)), durable: false)
}

pub fn remove(name: Str) { io.remove(any_path(name), durable: false) }
