// Saves a file as `io.save` does, all or nothing, but lets several cores write it at once, and has
// runs take turns at it.
import file_details
import io
import system { FileId, FsError, OpenFile }
import tasks
import unicode

// A hidden file that's to take an output's place. An output has one at a time, so no other run can
// change it until this is committed or dropped, or this run is killed.
pub unique type Draft { place: Place, file: FileId } cleanup discard(file)

// Where an output is, once links are followed.
type Place { path: Path, folder: OpenFile, name: List<u8> }

// Removes any draft that a killed run left. Fails with `busy` if a run that's alive has one.
pub fn Draft.begin(output: Path) -> Draft {
  place = Place.open(output)
  match Disk.draft_in_turn(place.folder, place.name, :writable, 0o666) {
    :ok(file) => Draft { place, file: file.into_id() }
    :failed(reason) => fail io.error(output, reason)
  }
}

// A draft that's been committed can't be removed, so that one is only closed.
fn discard(file: FileId) {
  _ = Disk.unlink(file)
  _ = Disk.close(file)
}

const silent_wait = 10s

// Calls `begin` until it finds no output busy. It should begin all of a run's drafts. Then the run
// has none while it waits, so two runs can't wait for each other.
pub fn when_free<T: Owned, E>(begin: fn() -> T fails E | io.Error) -> T fails E | io.Error {
  var waited = 0s
  loop {
    return begin() catch io.Error(e) {
      // The pauses differ, so that two runs don't keep getting in each other's way.
      pause = Duration.from_ms(1 + Random.below((waited.ms() / 2).clamp(10, 500)))
      if e.reason is not :busy or tasks.sleep(pause) is not :woke { fail e }
      if waited < silent_wait <= waited + pause {
        Log.line("reorder: waiting for another run to finish with {e.path}")
      }

      waited += pause
      continue
    }
  }
}

pub fn Draft.write_at(self, at: Size, bytes: [u8]) {
  @file.write_at(at, bytes) catch reason { fail @place.error(reason) }
}

pub fn Draft.sync(self) {
  @file.sync() catch reason { fail @place.error(reason) }
}

// Allocating the blocks first makes writing quicker. If it can't be done, the writes will tell
// whether that matters.
pub fn Draft.reserve(self, size: Size) {
  if size > 0 { _ = Disk.reserve(@file, 0, size) }
}

// Removes the file that this is to replace. Emptying it all at once would take a second draft.
pub fn Draft.remove_old(self) { io.remove(@place.path) }

// Syncs the draft and puts it in place, which ends this run's turn at the output.
pub fn Draft.commit(self) {
  if Disk.sync(@file, true) is :failed(reason) { fail @place.error(reason) }
  match Disk.publish(@file, false, true) {
    :done => io.sync_parent(@place.path)
    :failed(reason) => fail @place.error(reason)
    else => fail @place.error(:other)
  }
}

// Whether a disk that ignores case would take `output` for this draft's own.
pub fn Draft.is_spelled_like(self, output: Path) -> Bool {
  other = Place.open(output)
  @place.folder_stat().is_same_file(other.folder_stat())
    and unicode.name_key(@place.name.utf8_lossy()) == unicode.name_key(other.name.utf8_lossy())
}

fn Place.open(output: Path) -> Place {
  path = file_details.resolve_link(output)
  name = path.name() else fail io.error(output, :invalid)
  if path.display().ends_with("/") or path.display().ends_with("/.") {
    fail io.error(output, :invalid)
  }

  folder = match FileInfo.open_parent(path, :manage) {
    :ok(handle) => handle
    :failed(reason) => fail io.error(output, reason)
  }

  real = if FileInfo.real_path_of(folder) is :ok(above) { "{above}/" } else { path.display() }
  if is_system_path(real) { fail io.error(output, :not_file) }
  Place { path, folder, name: name.bytes }
}

fn Place.error(self, reason: FsError) -> io.Error { io.error(@path, reason) }

fn Place.folder_stat(self) -> io.Stat {
  match Disk.stat_file(@folder) {
    :ok(stat) => stat
    :failed(reason) => fail @error(reason)
  }
}

// `io.save` never creates a file in these.
fn is_system_path(path: Str) -> Bool {
  path.starts_with("/sys/") or (path.starts_with("/dev/") and not path.starts_with("/dev/shm/"))
}

expect is_system_path("/dev/new") and not is_system_path("/dev/shm/new")
