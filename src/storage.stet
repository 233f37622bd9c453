// Reads and writes the writer's files.
import file_changes { Snapshot }
import io
import ./document { Document, Id, Line }
import ./export
import ./renumbering { Renumbering }
import ./script_file { IdLimit, max_next_id }

pub type Storage {
  pub readonly script_path: Path,
  pub readonly export_path: Path,
  // What the script's file held when it was last read or saved.
  on_disk: Frozen<Snapshot>,
  // The file doesn't know of this session's identifiers from this one on.
  pub readonly first_unsaved_id: Id,
  // The lines that had no tag of their own when the file was opened, as they were then.
  numbered_on_opening: Frozen<List<Line>>,
}

pub data ExportIsScript {}

pub ExportIsScript is Shown {
  fn text(self) -> LogLine { "the export would replace the script" }
}

// A file that's missing is an empty script, and is created when it's first saved.
pub fn open(take script_path: Path, take export_path: Path) -> (Storage, Document) {
  snapshot = file_changes.snapshot(script_path)
  text = text_of(snapshot) else fail io.error(script_path, :not_utf8)
  script = script_file.read(text)
  first_unsaved_id = script_file.first_unused_id(text)
  numbered = script.lines.filter(line => line.id is some(id) and id >= first_unsaved_id)
  files = Storage {
    script_path,
    export_path,
    on_disk: Frozen.of(snapshot),
    first_unsaved_id,
    numbered_on_opening: Frozen.of(numbered),
  }

  (files, script)
}

fn text_of(snapshot: Snapshot) -> Str? {
  if snapshot.bytes is some(bytes) { bytes.utf8() } else { "" }
}

pub fn file_name(path: Path) -> Text {
  text = path.display()
  text.cut_last('/').1 else text
}

pub fn Storage.has_file(self) -> Bool { @on_disk.bytes is not none }

// Fails with `changed` if another program has written the file since this one read it.
pub fn Storage.save(edit self, script: Document) {
  // A save that returns has written the script, or found it there already.
  claim if succeeds {
    wanted = script_file.write(script)
    (any Snapshot.replace_if_unchanged(_, path, written) returned _ {
      path == @script_path and written == wanted
    })
      or any file_changes.snapshot(path) returned found {
        path == @script_path and found.bytes is some(there) and there == wanted
      }
  }

  bytes = script_file.write(script).into_bytes()

  // A script that's already saved can be exported even if it's read-only.
  if file_changes.snapshot(@script_path).bytes != bytes {
    @on_disk.replace_if_unchanged(@script_path, bytes)
  }

  @on_disk = Frozen.of(Snapshot { bytes })
  @first_unsaved_id = script.next_id
}

// Lets the next save replace whatever another program has written so far. Returns how the script
// has to be renumbered first.
pub fn Storage.allow_overwrite(edit self, script: Document) -> Renumbering {
  common = copy @numbered_on_opening
  @give_way_to(file_changes.snapshot(@script_path), script, common.value)
}

// The same, but only if another program has saved just what this script says, so that there's
// nothing to ask. Lines that were cut or undone here may still clash with ones that it deleted.
pub fn Storage.allow_identical(edit self, script: Document) -> Renumbering? {
  found = file_changes.snapshot(@script_path)
  if found.bytes == @on_disk.bytes or found.bytes != script_file.write(script).into_bytes() {
    return none
  }

  @give_way_to(found, script, script.lines)
}

// An identifier doesn't clash if the other version has it on the same one of the `common` lines.
fn Storage.give_way_to(
  edit self,
  take other: Snapshot,
  script: Document,
  common: [Line],
) -> Renumbering {
  text = other.bytes.map(bytes => bytes.utf8_lossy()) else ""
  their_next_id = script_file.first_unused_id(text)
  their_lines = Set.of(script_file.read(text).lines.map(line => (line.id, line.text)))
  agreed =
    Set.of(common.filter(line => their_lines.has((line.id, line.text))).filter_map(line => line.id))

  var clashes = List<Id>()
  for id in @first_unsaved_id..min(script.next_id, their_next_id) {
    if not agreed.has(id) { clashes.push(id) }
  }

  plan = Renumbering.new(clashes, max(script.next_id, their_next_id))
  if plan.next_id > max_next_id { fail IdLimit.used_up }

  @on_disk = Frozen.of(other)
  @first_unsaved_id = max(@first_unsaved_id, their_next_id)
  plan
}

pub fn Storage.export(edit self, script: Document) {
  // An identifier that left the program without being saved could later be given to another line.
  claim before io.save(_, _, _) { Storage.save(_, script) returned _ }

  json = export.to_json(script)
  @save(script)
  if io.is_same_file(@script_path, @export_path) { fail ExportIsScript {} }
  io.save(@export_path, json)
}

// Keeps a script in a new file in the working folder, and returns that file's name.
pub fn rescue(script: Document, script_name: Str) -> Text {
  // A folder that can't be listed may still take a file, and any free name is better than none.
  var number = (last_rescue_number(script_name) catch _ { 0 }) + 1
  loop {
    name = rescue_name(script_name, number)
    number += 1
    io.save_new("./{name}", script_file.write(script)) catch io.Error { reason: :exists, .. } {
      continue
    }

    return name
  }
}

// Returns the name of the newest file in which this script was rescued, if there is one.
pub fn last_rescue(script_name: Str) -> Text? {
  number = last_rescue_number(script_name)
  if number == 0 { none } else { rescue_name(script_name, number) }
}

// Returns 0 if there are none.
fn last_rescue_number(script_name: Str) -> Int {
  numbers = io.list_names(".").filter_map(name => {
    digits = try (try name.strip_prefix("{script_name}.")).strip_suffix(".unsaved")
    u32.of(try digits.parse_digits(10))
  })

  numbers.max() else 0
}

fn rescue_name(script_name: Str, number: Int) -> Text { "{script_name}.{number}.unsaved" }
