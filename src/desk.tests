import system { FakeDisk, FakeLog }
import ./script_file

with Fs, Disk, FileInfo, FileControl = FakeDisk.new(), Log = FakeLog.new()

fn open_desk() -> Desk {
  (files, script) = storage.open("a.dlg", "a.json")
  Desk.new(App.new(script), files)
}

fn Desk.press(edit self, keys: Str) {
  var session = ui.Session.new((40, 8))
  session.send_keys(keys)
  _ = session.render((edit provider) => with ui.View = edit provider { @show() })
}

type Event = write_line | save | reopen

type Events = List<(Bool, Event)> where it.size <= 20

test "however two editors take turns, the file never forgets an identifier that it has had" (
  events: Events,
) {
  var desks: List<Desk> = [open_desk(), open_desk()], highest = 0
  for (is_second, event) in events {
    edit desk = desks[if is_second { 1 } else { 0 }]
    match event {
      :write_line => desk.press("A:\r")
      :reopen => desk = open_desk()
      :save => {
        desk.press("\x13")
        if desk.question is not none { desk.press("o") }

        saved = script_file.read(io.read_text("a.dlg"))
        expect not desk.has_unsaved_changes() and saved.next_id == desk.app.editor.document.next_id
        expect saved.next_id >= highest
        highest = saved.next_id
      }
    }
  }
}
