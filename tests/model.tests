// Runs generated scripts on a Switcher and on a plain model of the spec, and compares them.

import relays { Connection, ConnectionsUnknown, Device, Refusal, Relay, Switcher }
import sim
import system { FakeDisk }
import ./bench { at, matrix, path, start }

with Device = matrix(link: 0s)
with Fs, Disk, FileInfo, FileControl = FakeDisk.new()

type Number = Int where 1 <= it <= 3
type Paths = List<(Number, Number)> where it.size <= 4
type Way = directly | by_commit | then_roll_back
type Action = ask(Paths, Way) | connect(Paths) | disconnect(Paths) | restart | power_cut
type Script = List<Action> where it.size <= 12

// `is_fresh` is true until a run's first switch, which opens whatever the last run left closed.
type Model { closed: Set<Relay> = Set(), is_fresh: Bool = true, closures: List<Relay> = [] }

fn relays_of(paths: Paths) -> Set<Relay> { Set.of(paths.map(((row, column)) => at(row, column))) }

fn connections_of(paths: Paths) -> List<Connection> {
  paths.map(((row, column)) => path(row, column))
}

fn Model.go_to(edit self, wanted: Set<Relay>) {
  @closures.append(wanted.difference(@closed).keys())
  @closed = wanted
}

// Returns false if the request has to be refused.
fn Model.ask(edit self, paths: Paths, way: Way) -> Bool {
  if paths.any(a => paths.any(b => a.1 == b.1 and a.0 != b.0)) { return false }
  if @is_fresh { (@closed, @is_fresh) = (Set(), false) }

  wanted = relays_of(paths)
  before = copy @closed
  if way is :then_roll_back {
    @go_to(before.intersection(wanted))
    @go_to(before)
  } else {
    @go_to(wanted)
  }

  true
}

fn Model.connect(edit self, paths: Paths) -> Bool {
  all = @closed.union(relays_of(paths))
  if @is_fresh and not paths.is_empty() { return false }
  if all.any(a => all.any(b => a.column == b.column and a != b)) { return false }

  @go_to(all)
  true
}

fn connect(edit switcher: Switcher, paths: Paths) -> Bool {
  switcher.connect(connections_of(paths)) catch error {
    expect error is ConnectionsUnknown(_) | Refusal(:two_sources(_, _))
    return false
  }

  true
}

fn ask(edit switcher: Switcher, paths: Paths, way: Way) -> Bool {
  wanted = connections_of(paths)
  {
    match way {
      :directly => switcher.switch_to(wanted)
      :by_commit => switcher.commit(switcher.begin(wanted))
      :then_roll_back => switcher.roll_back(switcher.begin(wanted))
    }
  } catch :two_sources(_, _) {
    return false
  }

  true
}

test "the relays and their counts agree with a model" (script: Script) {
  var switcher = start(), model = Model {}
  for action in script {
    match action {
      :ask(paths, way) => expect ask(edit switcher, paths, way) == model.ask(paths, way)
      :connect(paths) => expect connect(edit switcher, paths) == model.connect(paths)
      :disconnect(paths) => {
        switcher.disconnect(connections_of(paths))
        model.go_to(model.closed.difference(relays_of(paths)))
      }
      :restart | :power_cut => {
        _ = take switcher
        if action is :power_cut { Disk.restart(Sim.below(9)) }
        switcher = start()
        model.is_fresh = true
      }
    }

    expect Device.closed == model.closed and not Device.has_joined_sources
    for wear in switcher.wear() {
      expect wear.closures == model.closures.count(relay => relay == wear.relay)
      expect wear.closures == Device.closures(wear.relay) and wear.unconfirmed == 0
    }
  }
}
