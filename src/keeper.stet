// Loads and saves a game's record, and keeps one file up to date with it.
import file_changes
import file_details
import io
import ./computer { Level }
import ./record
import ./session { Session }

// A file, and its name as the player gave it.
pub data File { name: Text, path: Path }

pub type Trouble =
  | taken(name: Text)
  | unsaved(name: Text)
  | changed(name: Text)
  | unreadable(reason: Text)
  | bad_record(name: Text, line: record.BadLine)

pub fn Trouble.message(self) -> Text {
  match self {
    :taken(name) => "{name} is already there. Choose another name."
    :unsaved(name) => "Couldn't save to {name}."
    :changed(name) => "{name} was changed by something else, so it's no longer kept."
    :unreadable(reason) => reason
    :bad_record(name, line) => "{name}: {line.message()}"
  }
}

pub fn load(file: File) -> Session { parse(file, read(file), none) }

fn read(file: File) -> List<u8> {
  io.read(file.path) catch e { fail Trouble.unreadable(e.unquoted()) }
}

fn parse(file: File, contents: [u8], stand_in: Level?) -> Session {
  record.read(contents.utf8_lossy(), stand_in) catch line {
    fail Trouble.bad_record(file.name, line)
  }
}

data Kept { file: File, known: Known }

// What this game knows of a file, so that it can tell its own bytes from another's.
data Known {
  contents: Contents,
  unconfirmed: List<u8>? = none,  // A write that may have happened, until the file can be read.
}

// What it last read or wrote there. A pipe holds nothing once it's been read.
type Contents = bytes(List<u8>) | drained_pipe

spec fn is_known(known: Known, bytes: List<u8>?) -> Bool {
  found = bytes else return true
  known.contents == :bytes(found) or known.unconfirmed == found
}

pub type Keeper { kept: Kept? }

pub fn Keeper.new() -> Keeper { Keeper { kept: none } }

pub fn Keeper.resume(edit self, file: File, stand_in: Level?) -> Session {
  claim identical(@kept?.file, if succeeds { some(file) } else { (old @kept)?.file })

  is_pipe = is_special(file.path) catch e { fail Trouble.unreadable(e.unquoted()) }
  contents = read(file)
  sitting = parse(file, contents, stand_in)
  @kept = Kept {
    file,
    known: Known { contents: if is_pipe { :drained_pipe } else { :bytes(contents) } },
  }

  sitting
}

// Saves to a free name or to the kept file. If that succeeds, it's the kept file from now on.
pub fn Keeper.save(edit self, file: File, sitting: Session) {
  // The only file that it replaces is the kept one, and a failure leaves that one kept, unless
  // something else has changed it.
  claim before overwrite(path, _, _) {
    old @kept is some(kept)
      and (identical(path, kept.file.path) or io.is_same_file(kept.file.path, path) returned true)
  }

  claim if fails Trouble.changed(_) {
    @kept is none
  } else {
    identical(@kept?.file, if succeeds { some(file) } else { (old @kept)?.file })
  }

  // It succeeds only once the file that was named has this game's whole record.
  claim if succeeds {
    io.save_new(file.path, record.write(sitting)) returned _
      or overwrite(file.path, _, record.write(sitting)) returned _
      or remake_behind(file.path, _, record.write(sitting)) returned _
  }

  text = record.write(sitting)
  @write(file.path, @target_at(file.path), text) catch e {
    fail if e.reason is :exists { Trouble.taken(file.name) } else { @handle_failure(file.name, e) }
  }

  @kept = Kept { file, known: Known { contents: :bytes(copy text.bytes) } }
}

// What a name that's given to `save` turns out to be.
type Target = free_name | kept_file | link_to_missing_kept_file | other_file

fn Keeper.target_at(self, path: Path) -> Target {
  if not io.exists(path) { return :free_name }
  kept = @kept else return :other_file
  if is_link_to_missing(path, kept.file.path) { return :link_to_missing_kept_file }
  if io.is_same_file(kept.file.path, path) { :kept_file } else { :other_file }
}

fn Keeper.write(edit self, path: Path, target: Target, text: Str) {
  match target {
    :free_name => io.save_new(path, text)  // This fails if someone takes the name meanwhile.
    :other_file => fail io.error(path, :exists)
    :kept_file => {
      edit kept = @kept else panic("no file is kept")
      overwrite(path, edit kept.known, text)
    }
    :link_to_missing_kept_file => {
      edit kept = @kept else panic("no file is kept")
      remake_behind(path, edit kept, text)
    }
  }
}

// Makes a missing kept file again, by its own path, since a link can't be shown to lead to the same
// file until that's there.
fn remake_behind(link: Path, edit kept: Kept, text: Str) {
  // It succeeds only if the link is found to lead to the kept file, after that has the text.
  claim before io.is_same_file(_, _) { overwrite((old kept).file.path, _, text) returned _ }
  claim if succeeds { io.is_same_file((old kept).file.path, link) returned true }

  overwrite(kept.file.path, edit kept.known, text)
  if not io.is_same_file(kept.file.path, link) { fail io.error(link, :exists) }
}

pub fn Keeper.update(edit self, sitting: Session) {
  claim before overwrite(path, _, _) { old @kept is some(kept) and identical(path, kept.file.path) }
  claim if fails Trouble.changed(_) {
    @kept is none
  } else {
    identical(@kept?.file, (old @kept)?.file)
  }

  edit kept = @kept else return
  overwrite(kept.file.path, edit kept.known, record.write(sitting)) catch e {
    fail @handle_failure(kept.file.name, e)
  }
}

// Says why a write has failed. The kept file stays kept, unless something else has changed it.
fn Keeper.handle_failure(edit self, name: Str, error: io.Error) -> Trouble {
  if error.reason is :changed and @kept.take() is some(kept) { return :changed(kept.file.name) }
  :unsaved(name)
}

// Replaces the file in one step, unless something else has changed it. One that has the text
// already is left alone, so it's no trouble to look at a game on a disk that can't be written.
fn overwrite(path: Path, edit known: Known, text: Str) {
  claim never uses files except [files.read, file_changes.Snapshot.replace_if_unchanged]

  // It only asks to replace this game's own bytes, or a file that's missing.
  claim before file_changes.Snapshot.replace_if_unchanged(expected, replaced, _) {
    identical(replaced, path) and is_known(old known, expected.bytes)
  }

  // What something else wrote never comes to count as this game's own.
  claim every bytes: List<u8> {
    if is_known(known, bytes) { is_known(old known, bytes) or bytes == text.bytes }
  }

  claim if succeeds {
    known.contents is :bytes(written) and written == text.bytes and known.unconfirmed is none
  }

  // It succeeds only if it wrote the text, or found it there.
  claim if succeeds {
    file_changes.Snapshot.replace_if_unchanged(_, path, text.bytes) returned _
      or any file_changes.snapshot(read_from) returned found {
        identical(read_from, path) and found.bytes is some(there) and there == text.bytes
      }
  }

  seen = recognize(path, edit known)
  if seen.bytes is some(saved) and saved == text.bytes { return }
  seen.replace_if_unchanged(path, text) catch e {
    // A write can fail once the new file is in place. Find out now, before anyone else changes it.
    known.unconfirmed = copy text.bytes
    { _ = recognize(path, edit known) } catch _ {}  // If this fails too, the next save finds out.
    fail e
  }

  known = Known { contents: :bytes(copy text.bytes) }
}

// Reads the file, and fails with `changed` unless it's missing or holds what this game left there.
// If it succeeds, it also updates `known`, since it has seen whether an unconfirmed write happened.
fn recognize(path: Path, edit known: Known) -> file_changes.Snapshot {
  // Reading a pipe again would wait forever. It's no change, though, if the record came from one.
  if is_special(path) {
    fail io.error(path, if known.contents is :drained_pipe { :not_file } else { :changed })
  }

  seen = file_changes.snapshot(path)
  if seen.bytes is some(found) {
    contents = Contents.bytes(found)
    if contents != known.contents and found != known.unconfirmed { fail io.error(path, :changed) }
    known.contents = contents
  }

  known.unconfirmed = none
  seen
}

// Something other than a plain file is there, such as a pipe or a folder.
fn is_special(path: Path) -> Bool { io.stat(path) is some(found) and found.kind != :file }

// The first path is a link that leads to just where the second does, and no file is there.
fn is_link_to_missing(link: Path, missing: Path) -> Bool {
  if not io.exists(link) or io.stat(link) is not none { return false }
  (one, other) = (destination(link), destination(missing))
  is_same_place(one, other) catch io.Error { reason: :not_folder, .. } { false }
}

// Paths have no `==`, and `is_same_file` needs a file to look at. `is_within` doesn't, but it's
// also true of a path that lies below the other, such as a/b and a. Asking both ways rules that
// out.
fn is_same_place(one: Path, other: Path) -> Bool {
  io.is_within(one, other) and io.is_within(other, one)
}

// A link that no save could follow, as into a folder that's gone, stands for itself.
fn destination(path: Path) -> Path {
  file_details.resolve_link(path) catch _ { path }
}
