// Carries out a `save` that the player types. It's no Command, since it needs files, and a session
// has none.
import system
import unicode
import ./keeper { File, Keeper, Trouble }
import ./session { Session }

// Saves the game if this is a `save` line, and returns the answer. It's none for any other line.
pub fn answer(typed: [u8], edit saves: Keeper, sitting: Session) -> Text? {
  line = typed.utf8_lossy()
  name = try name_to_save(line)
  if typed.utf8() is none { return "That name isn't valid UTF-8. Choose another name." }
  if name.is_empty() { return "Say where, as in `save monday.sail`." }

  // Trouble with the file is told in the same words as for `--save`.
  saves.save(file_named(name), sitting) catch trouble { return trouble.message() }
  "Saved to {name}."
}

// Returns the name in a `save` line, which is empty if it was left out.
fn name_to_save(line: Str) -> Str? {
  word = try unicode.words(line).first()
  if word.lower_ascii() != "save" { return none }
  unquoted(unicode.trim(unicode.trim(line).trim_prefix(word)))
}

// Drops one pair of quotes, if they're around the whole name.
fn unquoted(name: Str) -> Str {
  for quote in ["\"", "'"] {
    if name.strip_prefix(quote)?.strip_suffix(quote) is some(inside) { return inside }
  }

  name
}

// The player may name any file. A leading `~/` stands for the home folder, so it needs one.
fn file_named(name: Str) -> File {
  // A Path spells stray bytes with some rare characters, so a name that has those is escaped.
  escaped = system.decode_file_name(name)
  in_home = escaped.strip_prefix("~/") else return File { name, path: system.any_path(escaped) }
  if Env.get("HOME") is some(home) and home != "" {
    File { name, path: system.any_path("{home}/{in_home}") }
  } else {
    fail Trouble.unsaved(name)
  }
}
