import system { FakeDisk, FakeLog }

with Fs, Disk, FileInfo, FileControl = FakeDisk.new(), Log = FakeLog.new()

const first_draft = "== a\nAnn: Hi\n"

fn open_first_draft() -> (Storage, Document) {
  io.save("a.dlg", first_draft)
  open("a.dlg", "a.json")
}

test "an export saves the identifiers that it hands out" {
  var (storage, script) = open_first_draft()
  storage.export(script)
  expect io.read_text("a.json").contains("L0001")
  expect io.read_text("a.dlg").contains("Ann: Hi #id:L0001")
}

test "another program's changes aren't overwritten without asking" {
  var (storage, script) = open_first_draft()
  io.save("a.dlg", "theirs")
  expect storage.save(script) fails io.Error { reason: :changed, .. }
  expect storage.export(script) fails io.Error { reason: :changed, .. }
  expect io.read_text("a.dlg") == "theirs" and not io.exists("a.json")
  _ = storage.allow_overwrite(script)
  storage.save(script)
  expect open("a.dlg", "a.json").1 == script
}

test "an export never replaces the script" {
  var (storage, script) = open("new.dlg", "./new.dlg")
  expect storage.export(script) fails ExportIsScript {}
  expect open("new.dlg", "a.json").1 == script
}

test "after a power cut the script is whole, and has any identifier that was exported" {
  var (storage, script) = open_first_draft()
  Disk.power_loss_after = each(0..20)
  storage.export(script) catch io.Error(_) {}
  Disk.restart(each(0..5))

  saved = io.read_text("a.dlg")
  expect saved == script_file.write(script) or (saved == first_draft and not io.exists("a.json"))
}

test "a file that isn't text is refused" {
  Fs.files["a.dlg"] = [0xff]
  expect open("a.dlg", "a.json") fails io.Error { reason: :not_utf8, .. }
}

test "a file near the limit reads back as it's saved, unless there's no room for its lines" {
  (room, untagged) = (each(0, 1, 2, 3, -1, -2), each(0..4))
  next_id = 999_999_999_999_999 - room
  row = each("A: x #id:L{next_id - 1}", "#next-id:L{next_id}")
  io.save("a.dlg", "== a\n{row}\n" + "B: y\n".repeat(untagged))
  var (storage, script) = open("a.dlg", "a.json") catch _ {
    expect untagged > room
    return
  }

  storage.save(script)
  expect open("a.dlg", "a.json").1 == script and untagged <= room
}

test "one rescue doesn't replace another" {
  expect last_rescue("a.dlg") is none
  expect rescue(script_file.read("// one"), "a.dlg") == "a.dlg.1.unsaved"
  expect rescue(script_file.read("// two"), "a.dlg") == "a.dlg.2.unsaved"
  expect io.read_text("a.dlg.1.unsaved").starts_with("// one")
  expect last_rescue("a.dlg") == "a.dlg.2.unsaved"
}

test "the newest rescue is the one that's named, after an older one has been deleted" {
  for text in ["// one", "// two"] { _ = rescue(script_file.read(text), "a.dlg") }
  io.remove("a.dlg.1.unsaved")
  newest = rescue(script_file.read("// three"), "a.dlg")
  expect last_rescue("a.dlg") == newest
}

type Event = hangup | other_script_hangs_up | delete(u8)

type Events = List<Event> where it.size <= 30

test "whichever rescues are deleted, the newest that's left is the one that's named" (
  events: Events,
) {
  var kept = List<Text>()
  for event in events {
    match event {
      :hangup => kept.push(rescue(script_file.read("// mine"), "a.dlg"))
      :other_script_hangs_up => _ = rescue(script_file.read("// other"), "a.dlg.7")
      :delete(pick) => if kept.size > 0 { io.remove("./{kept.remove(pick % kept.size)}") }
    }

    expect last_rescue("a.dlg") == kept.last()
  }
}
