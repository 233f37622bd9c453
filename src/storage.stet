// Reads and writes the writer's files.
import file_changes { Snapshot }
import io
import ./document { Document, Id }
import ./export
import ./script_file

pub type Storage {
  pub readonly script_path: Path,
  pub readonly export_path: Path,
  // What the script's file held when it was last read or saved.
  on_disk: Frozen<Snapshot>,
}

pub data ExportIsScript {}

pub ExportIsScript is Shown {
  fn text(self) -> LogLine { "the export would replace the script" }
}

// A file that's missing is an empty script, and is created when it's first saved.
pub fn open(take script_path: Path, take export_path: Path) -> (Storage, Document) {
  snapshot = file_changes.snapshot(script_path)
  script = script_file.read(text_of(snapshot) else fail io.error(script_path, :not_utf8))
  (Storage { script_path, export_path, on_disk: Frozen.of(snapshot) }, script)
}

fn text_of(snapshot: Snapshot) -> Str? {
  if snapshot.bytes is some(bytes) { bytes.utf8() } else { "" }
}

pub fn file_name(path: Path) -> Text {
  text = path.display()
  text.cut_last('/').1 else text
}

pub fn Storage.has_file(self) -> Bool { @on_disk.bytes is not none }

// Fails with `changed` if another program has written the file since this one read it.
pub fn Storage.save(edit self, script: Document) {
  // A save that returns has written the script, or found it there already.
  claim if succeeds {
    wanted = script_file.write(script)
    (any Snapshot.replace_if_unchanged(_, path, written) returned _ {
      path == @script_path and written == wanted
    })
      or any file_changes.snapshot(path) returned found {
        path == @script_path and found.bytes is some(there) and there == wanted
      }
  }

  bytes = script_file.write(script).into_bytes()

  // A script that's already saved can be exported even if it's read-only.
  if file_changes.snapshot(@script_path).bytes != bytes {
    @on_disk.replace_if_unchanged(@script_path, bytes)
  }

  @on_disk = Frozen.of(Snapshot { bytes })
}

// Lets the next save replace whatever another program has written so far. Returns the first
// identifier that its version hadn't used.
pub fn Storage.allow_overwrite(edit self) -> Id {
  @on_disk = Frozen.of(file_changes.snapshot(@script_path))
  script_file.read(@on_disk.bytes.map(bytes => bytes.utf8_lossy()) else "").next_id
}

pub fn Storage.export(edit self, script: Document) {
  // An identifier that left the program without being saved could later be given to another line.
  claim before io.save(_, _, _) { Storage.save(_, script) returned _ }

  json = export.to_json(script)
  @save(script)
  if io.is_same_file(@script_path, @export_path) { fail ExportIsScript {} }
  io.save(@export_path, json)
}

// Keeps a script in a new file in the working folder, and returns that file's name.
pub fn rescue(script: Document, script_name: Str) -> Text {
  // A folder that can't be listed may still take a file, and any free name is better than none.
  var number = (last_rescue_number(script_name) catch _ { 0 }) + 1
  loop {
    name = rescue_name(script_name, number)
    number += 1
    io.save_new("./{name}", script_file.write(script)) catch io.Error { reason: :exists, .. } {
      continue
    }

    return name
  }
}

// Returns the name of the newest file in which this script was rescued, if there is one.
pub fn last_rescue(script_name: Str) -> Text? {
  number = last_rescue_number(script_name)
  if number == 0 { none } else { rescue_name(script_name, number) }
}

// Returns 0 if there are none.
fn last_rescue_number(script_name: Str) -> Int {
  numbers = io.list_names(".").filter_map(name => {
    digits = try (try name.strip_prefix("{script_name}.")).strip_suffix(".unsaved")
    u32.of(try digits.parse_digits(10))
  })

  numbers.max() else 0
}

fn rescue_name(script_name: Str, number: Int) -> Text { "{script_name}.{number}.unsaved" }
