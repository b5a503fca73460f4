// Loads and saves a game's record, and keeps one file up to date with it.
import file_changes
import io
import ./computer { Level }
import ./record
import ./session { Session }

// A file, and its name as the player gave it.
pub data File { name: Text, path: Path }

pub type Trouble = taken(name: Text) | unsaved(name: Text) | unreadable(reason: Text)

pub fn Trouble.message(self) -> Text {
  match self {
    :taken(name) => "{name} is already there. Choose another name."
    :unsaved(name) => "Couldn't save to {name}."
    :unreadable(reason) => reason
  }
}

pub fn load(file: File, stand_in: Level? = none) -> Session {
  contents = io.read(file.path) catch e { fail Trouble.unreadable(e.unquoted()) }
  record.read(contents.utf8_lossy(), stand_in) catch bad {
    fail Trouble.unreadable("{file.name}: {bad.message()}")
  }
}

pub type Keeper { kept: File? }

pub fn Keeper.new() -> Keeper { Keeper { kept: none } }

pub fn Keeper.resume(edit self, file: File, stand_in: Level?) -> Session {
  claim identical(@kept, if succeeds { some(file) } else { old @kept })

  sitting = load(file, stand_in)
  @kept = file
  sitting
}

// Saves to a free name or to the kept file. If that succeeds, it's the kept file from now on.
pub fn Keeper.save(edit self, file: File, sitting: Session) {
  // The only file that it replaces is the kept one, and a failure leaves that one kept.
  claim before overwrite(path, _) {
    old @kept is some(kept) and io.is_same_file(kept.path, path) returned true
  }

  claim identical(@kept, if succeeds { some(file) } else { old @kept })

  text = record.write(sitting)
  {
    if not io.exists(file.path) {
      io.save_new(file.path, text)  // This fails if someone takes the name meanwhile.
    } else if @kept is some(kept) and io.is_same_file(kept.path, file.path) {
      overwrite(file.path, text)
    } else {
      fail io.error(file.path, :exists)
    }
  } catch e {
    fail if e.reason is :exists { Trouble.taken(file.name) } else { Trouble.unsaved(file.name) }
  }

  @kept = file
}

pub fn Keeper.update(self, sitting: Session) {
  claim before overwrite(path, _) { @kept is some(file) and identical(path, file.path) }

  kept = @kept else return
  overwrite(kept.path, record.write(sitting)) catch _ { fail Trouble.unsaved(kept.name) }
}

// Replaces the file in one step. One that has the text already is left alone, so it's no trouble to
// look at a game on a disk that can't be written.
fn overwrite(path: Path, text: Str) {
  claim never uses files except [files.read, file_changes.Snapshot.replace_if_unchanged]
  claim before file_changes.Snapshot.replace_if_unchanged(_, replaced, _) {
    identical(replaced, path)
  }

  // A record may have come from a pipe, and reading that again would wait forever.
  if io.stat(path) is some(found) and found.kind != :file { fail io.error(path, :not_file) }

  seen = file_changes.snapshot(path)
  if seen.bytes is some(saved) and saved == text.bytes { return }
  seen.replace_if_unchanged(path, text)
}
