// Saves a file as `io.save` does, all or nothing, but lets several cores write it at once.
import file_changes { SaveOptions }
import file_details
import io
import system { FileId, FsError }

// A hidden file beside `path`, which is to take its place.
pub type Draft { file: FileId, path: Path }

pub fn Draft.write_at(self, at: Size, bytes: [u8]) {
  @file.write_at(at, bytes) catch reason { fail io.error(@path, reason) }
}

pub fn Draft.sync(self) {
  @file.sync() catch reason { fail io.error(@path, reason) }
}

// Allocating the blocks first makes writing quicker. If it can't be done, the writes will tell
// whether that matters.
pub fn Draft.reserve(self, size: Size) {
  if size > 0 { _ = Disk.reserve(@file, 0, size) }
}

// Calls `fill`, and then syncs its draft and puts it in place. Returns false, without calling it,
// if `path` isn't an ordinary file or a free name in a folder. `io.save` has its own rules for
// those.
pub fn save<E>(path: Path, fill: fn(Draft) fails E | io.Error) -> Bool fails E | io.Error {
  (folder, name) = open_place(path) else return false
  file_changes.with_uncommitted_file_in(folder, name, SaveOptions { mode: 0o666 }, pending => {
    fill(Draft { file: pending.file, path })
    pending.commit()
  })

  true
}

fn open_place(path: Path) -> (io.Folder, Text)? {
  shown = path.display()
  if is_system_path(shown) { return none }
  name = try (try path.name()).bytes.utf8()
  folder_name = try shown.strip_suffix(name)
  {
    if file_details.metadata(path, follow: false) is some(existing) and existing.kind is not :file {
      return none
    }

    :ok(handle) = FileInfo.open_parent(path, :manage) else return none
    (file_details.folder_of(io.File.of(handle, folder_name)), copy name)
  } catch _ {
    none
  }
}

// `io.save` never creates a file in these.
fn is_system_path(path: Str) -> Bool {
  path.starts_with("/sys/") or (path.starts_with("/dev/") and not path.starts_with("/dev/shm/"))
}

expect is_system_path("/dev/new") and not is_system_path("/dev/shm/new")
