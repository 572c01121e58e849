// A script that has found its lock lost stays stopped, even if the lock is put back.

import file_details
import io
import relays { ConnectionsUnknown, Device, Readback }
import sim
import system { FakeDisk }
import tasks
import ./bench { Call, Either, answer_time, at, layout, matrix, open, path, question, start_either }

with Device, Readback = matrix()
with Fs, Disk, FileInfo, FileControl = FakeDisk.new()

test "a script whose folder comes back doesn't join its source to another script's" {
  var first = start_either()
  first.switch_to([path(1, 1)])
  io.rename("wear", "away")

  var second = start_either()
  second.switch_to([path(2, 2)])
  _ = take second

  expect first.record_replacement(path(4, 4)) fails io.Error { path: "wear.lock", .. }
  io.remove_tree("wear")
  io.rename("away", "wear")

  Device.commands = []
  expect first.connect([path(3, 2)]) fails io.Error { path: "wear.lock", .. }
  expect first.switch_to([path(3, 2)]) fails io.Error { path: "wear.lock", .. }
  expect Device.commands.all(command => command is not :close(_))
  _ = take first

  var third = start_either()
  third.switch_to([path(3, 2)])
  expect Device.closed.keys() == [at(3, 2)] and not Device.has_joined_sources
}

test "a script whose folder comes back closes nothing and saves nothing" {
  var switcher = start_either()
  switcher.switch_to([path(1, 1)])
  io.rename("wear", "away")
  Device.lines = []
  expect switcher.switch_to([path(2, 1)]) fails io.Error { path: "wear.lock", .. }
  expect Device.lines == [open(1, 1)]

  io.rename("away", "wear")
  Device.commands = []
  expect switcher.switch_to([path(2, 1)]) fails io.Error { path: "wear.lock", .. }
  expect Device.commands == [:open_all]
  expect switcher.record_replacement(path(1, 1)) fails io.Error { path: "wear.lock", .. }

  _ = take switcher
  expect start_either().wear()[0].closures == 1
}

// The lock or its folder is moved away, and this takes its place.
type StandIn = nothing | file | folder | broken_link | loop_of_links
data Loss { is_whole_folder: Bool, stand_in: StandIn }

fn Loss.place(self) -> Path {
  if @is_whole_folder { "wear" } else { "wear/wear.lock" }
}

fn Loss.make(self) {
  io.rename(@place(), "away")
  match @stand_in {
    :nothing => {}
    :file => io.save(@place(), "")
    :folder => io.make_folders(@place())
    :broken_link => file_details.make_symlink("gone", @place())
    :loop_of_links => file_details.make_symlink("wear", @place())
  }
}

fn Loss.undo(self) {
  if io.exists(@place()) { io.remove(@place()) }
  io.rename("away", @place())
}

type Column = Int where 1 <= it <= 3
type Few = Int where 0 <= it <= 20
type Request = ask(Call, Column) | record_replacement | take_reading
type Trouble = deadline(u8) | disk_fault(Few)
type Event = request(Request) | troubled(Request, Trouble) | while_lost(Loss, Request?) | restart
type Events = List<Event> where it.size <= 10

fn Request.make(self, edit switcher: Either) {
  match self {
    :ask(call, column) => switcher.make(call, [path(1, column)])
    :record_replacement => switcher.record_replacement(path(1, 1))
    :take_reading => if edit switcher is :asking(asking) { _ = asking.take_reading() }
  }
}

// Returns false if the request had no reason to look for the lock.
fn Request.expect_to_be_stopped(self, edit switcher: Either) -> Bool {
  Device.commands = []
  files = Fs.files
  var has_failed = false
  @make(edit switcher) catch e {
    if e is ConnectionsUnknown(_) { return false }
    expect e is io.Error(error) and error.path == "wear.lock"
    has_failed = true
  }

  expect has_failed or self is :take_reading
  expect Device.commands.all(command => command is not :close(_)) and Fs.files == files
  self is not :take_reading or switcher is :asking(_)
}

test "a script is stopped for good by any loss that a call meets, and by nothing else" (
  events: Events,
  asks: Bool,
) {
  sim.set_max_delay(0ms)
  time = if asks { some(answer_time) } else { none }
  var switcher = start_either(layout(), time), is_stopped = false
  for event in events + [:request(:ask(:switch_to, 1))] {
    match event {
      :request(request) | :troubled(request, _) if is_stopped => {
        _ = request.expect_to_be_stopped(edit switcher)
      }
      :request(request) => request.make(edit switcher) catch ConnectionsUnknown {} {}
      :troubled(request, trouble) => {
        if trouble is :disk_fault(calls) { Fs.failing_calls = [calls] }
        time_limit = if trouble is :deadline(ms) { 1ms * ms } else { forever }
        tasks.limit_waits(time_limit, () => request.make(edit switcher)) catch _ {}
        Fs.failing_calls = []
      }
      :while_lost(loss, request) => {
        loss.make()
        if request is some(made) and made.expect_to_be_stopped(edit switcher) { is_stopped = true }
        loss.undo()
      }
      :restart => {
        _ = take switcher
        switcher = start_either(layout(), time)
        is_stopped = false
      }
    }
  }

  // A script that's stopped can still clean up.
  switcher.switch_to([]) catch _ { expect is_stopped }
  expect Device.closed.is_empty()
}

// The folder is away from this question on.
type LostAt { question: Int }

LostAt is Readback {
  forward end_line, discard_input

  fn ask(edit self) -> Readback.ask {
    @question -= 1
    if @question == 0 {
      io.rename("wear", "away") catch e { panic("{e}") }
    }

    Readback.ask()
  }
}

test "a call fails even if it only finds the lock lost after its last answer" {
  call = each(Call.switch_to, :connect, :disconnect)
  Device.closed = if call is :disconnect { Set.of([at(1, 1)]) } else { Set() }
  var switcher = start_either(layout(), answer_time)
  with Readback = LostAt { question: each(1, 2) } {
    expect switcher.make(call, [path(1, 1)]) fails io.Error { path: "wear.lock", .. }
  }
}
