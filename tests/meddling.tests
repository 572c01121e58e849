// People and other programs change the wear folder while a script is running.

import file_details
import io
import relays { Connection, Device, InUse, Switcher }
import sim
import system { FakeDisk }
import tasks
import ./bench { at, counts, layout, matrix, open, path, settle_time, start, start_timed }

with Device = matrix(link: 0s)
with Fs, Disk, FileInfo, FileControl = FakeDisk.new()

test "a script whose lock was removed doesn't join its source to another script's" {
  var first = start()
  first.switch_to([])
  io.remove("wear/wear.lock")

  var second = start()
  second.switch_to([path(2, 1)])
  _ = take second

  expect first.switch_to([path(1, 1)]) fails io.Error { path: "wear.lock", .. }
  expect Device.closed.keys() == [at(2, 1)] and not Device.has_joined_sources
  expect start().wear_of(path(2, 1)).closures == 1
}

test "a script whose lock was removed still opens its relays, until another script starts" {
  var first = start()
  first.switch_to([path(1, 1)])
  io.remove("wear/wear.lock")
  expect first.switch_to([]) fails io.Error { reason: :missing, .. }
  expect Device.closed.is_empty()

  _ = start()
  Device.commands = []
  expect first.switch_to([]) fails io.Error { reason: :changed, .. }
  expect Device.commands.is_empty()
}

test "closures are still saved after an editor has kept the wear file as its backup" {
  var switcher = start()
  switcher.switch_to([path(1, 1)])
  io.rename("wear/wear.txt", "wear/wear.txt~")
  io.save("wear/wear.txt", io.read("wear/wear.txt~"))

  switcher.switch_to([path(2, 1)])
  _ = take switcher
  expect start().wear_of(path(2, 1)).closures == 1
}

test "no relay closes while a symbolic link has taken the wear file's place" {
  var switcher = start_timed()
  switcher.switch_to([path(1, 1)])
  io.rename("wear/wear.txt", "wear/real.txt")
  file_details.make_symlink("real.txt", "wear/wear.txt")
  saved = io.read("wear/real.txt")

  Device.lines = []
  expect switcher.switch_to([path(2, 1)]) fails io.Error { path: "wear.txt", .. }
  expect Device.lines == [open(1, 1)]
  expect file_details.link_target("wear/wear.txt") == "real.txt".bytes
  expect io.read("wear/real.txt") == saved

  io.remove("wear/wear.txt")
  switcher.switch_to([path(2, 1)])
  _ = take switcher
  expect counts(start().wear()) == [(path(1, 1), 1, 0), (path(2, 1), 1, 0)]
}

type Meddling = remove_lock | replace_lock | swap_folder_for_a_copy

fn meddle(meddling: Meddling) {
  match meddling {
    :remove_lock => if io.exists("wear/wear.lock") { io.remove("wear/wear.lock") }
    :replace_lock => io.save("wear/wear.lock", "")
    :swap_folder_for_a_copy => {
      io.make_folders("old")
      backup: Path = "old/{io.list_names("old").size}"
      io.rename("wear", backup)
      io.make_folders("wear")
      for name in io.list_names(backup) { io.save("wear/{name}", io.read("{backup}/{name}")) }
    }
  }
}

type Source = Int where 1 <= it <= 2
type Slot = Int where 0 <= it < 2
type Event = ask(Slot, Source?) | restart(Slot) | meddle(Meddling)
type Events = List<Event> where it.size <= 14

fn feeding_c1(source: Source?) -> List<Connection> {
  if source is some(row) { [path(row, 1)] } else { [] }
}

fn is_just_what_is_closed(connections: [Connection]) -> Bool {
  Device.closed == Set.of(connections.map(connection => layout().relay(connection)))
}

test "whatever is done to the folder, no script spoils another's paths or counts" (events: Events) {
  // `owner` is the script that started last, until its lock is taken away.
  var scripts: List<Switcher?> = [start(), none], owner: Slot? = 0
  for event in events {
    match event {
      :ask(slot, source) => if edit scripts[slot] is some(switcher) {
        switcher.switch_to(feeding_c1(source)) catch io.Error(_) {
          expect owner != slot
          continue
        }

        expect is_just_what_is_closed(feeding_c1(source))
      }
      :restart(slot) => {
        scripts[slot] = none
        scripts[slot] = start() catch InUse {} { continue }
        owner = slot
      }
      :meddle(meddling) => {
        meddle(meddling)
        owner = none
      }
    }
  }

  expect not Device.has_joined_sources
  if owner is some(slot) and scripts[slot] is some(last) and last.connections() is some(known) {
    expect is_just_what_is_closed(known)
  }

  scripts.clear()
  expect start().wear().all(wear => wear.closures == Device.closures(wear.relay))
}

test "a script that loses its lock in the middle of a switch joins no sources" {
  meddling = each(Meddling.all)
  var first = start()
  first.switch_to([path(3, 2)])

  simulate(
    only: [:slow],
    () => tasks.all(
      () => first.switch_to([path(1, 1)]) catch io.Error(_) {},
      () => {
        _ = tasks.sleep(settle_time / 2 * Sim.below(4))
        meddle(meddling)
        var second = start()
        second.switch_to([path(2, 1)])
      },
    ),
  )

  expect not Device.has_joined_sources and is_just_what_is_closed([path(2, 1)])
}
