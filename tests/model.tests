// Runs generated scripts on a Switcher and on a plain model of the spec, and compares them.

import relays { Connection, ConnectionsUnknown, Device, Readback, Refusal, Relay }
import sim
import system { FakeDisk }
import ./bench { Call, Either, at, layout, matrix, path, start_either }

with Device, Readback = matrix(link: 0s)
with Fs, Disk, FileInfo, FileControl = FakeDisk.new()

type Number = Int where 1 <= it <= 3
type Paths = List<(Number, Number)> where it.size <= 4
type Ending = clean | power_cut
type Action = make(Call, Paths) | restart(Ending)
type Script = List<Action> where it.size <= 16

// `is_fresh` is true until a run's first switch, which opens whatever the last run left closed.
type Model { closed: Set<Relay> = Set(), is_fresh: Bool = true, closures: List<Relay> = [] }

fn relays_of(paths: Paths) -> Set<Relay> { Set.of(paths.map(((row, column)) => at(row, column))) }

fn connections_of(paths: Paths) -> List<Connection> {
  paths.map(((row, column)) => path(row, column))
}

fn Model.go_to(edit self, wanted: Set<Relay>) {
  @closures.append(wanted.difference(@closed).keys())
  @closed = wanted
}

fn Model.switch_to(edit self, paths: Paths, rolls_back: Bool) -> Bool {
  if paths.any(a => paths.any(b => a.1 == b.1 and a.0 != b.0)) { return false }
  if @is_fresh { (@closed, @is_fresh) = (Set(), false) }

  wanted = relays_of(paths)
  before = copy @closed
  if rolls_back {
    @go_to(before.intersection(wanted))
    @go_to(before)
  } else {
    @go_to(wanted)
  }

  true
}

fn Model.connect(edit self, paths: Paths) -> Bool {
  all = @closed.union(relays_of(paths))
  if @is_fresh and not paths.is_empty() { return false }
  if all.any(a => all.any(b => a.column == b.column and a != b)) { return false }

  @go_to(all)
  true
}

// Returns false if the request has to be refused.
fn Model.make(edit self, call: Call, paths: Paths) -> Bool {
  match call {
    :switch_to | :begin_and_commit => @switch_to(paths, rolls_back: false)
    :begin_and_roll_back => @switch_to(paths, rolls_back: true)
    :connect => @connect(paths)
    :disconnect => {
      @go_to(@closed.difference(relays_of(paths)))
      true
    }
  }
}

fn is_accepted(edit switcher: Either, call: Call, paths: Paths) -> Bool {
  switcher.make(call, connections_of(paths)) catch error {
    expect error is Refusal(:two_sources(_, _))
      or call is :connect and error is ConnectionsUnknown(_)
    return false
  }

  true
}

test "the relays and their counts agree with a model" (script: Script) {
  var switcher = start_either(layout(0s)), model = Model {}
  for action in script {
    match action {
      :make(call, paths) =>
        expect is_accepted(edit switcher, call, paths) == model.make(call, paths)
      :restart(ending) => {
        _ = take switcher
        if ending is :power_cut { Disk.restart(Sim.below(9)) }
        switcher = start_either(layout(0s))
        model.is_fresh = true
      }
    }

    expect Device.closed == model.closed and not Device.has_joined_sources
    for wear in switcher.wear() {
      expect wear.closures == model.closures.count(relay => relay == wear.relay)
      expect wear.closures == Device.closures(wear.relay) and wear.unconfirmed == 0
    }
  }
}
