// Lets one test drive a Switcher or a ReadbackSwitcher, and stop it by a deadline or a cancel.

import grants
import relays { Connection, Layout, ReadbackSwitcher, Switcher, Wear }
import tasks

pub type Either = plain(Switcher) | asking(ReadbackSwitcher)

pub fn start(layout: Layout, answer_time: Duration? = none) -> Either {
  folder = grants.writable("wear")
  time = answer_time else return :plain(Switcher.open(layout, folder))
  :asking(ReadbackSwitcher.open(layout.with_answer_time(time), folder))
}

// Every call that can move relays.
pub type Call = switch_to | begin_and_commit | begin_and_roll_back | connect | disconnect

pub fn Either.ask(edit self, call: Call, wanted: [Connection]) {
  match edit self {
    :plain(switcher) => match call {
      :switch_to => switcher.switch_to(wanted)
      :begin_and_commit => switcher.commit(switcher.begin(wanted))
      :begin_and_roll_back => switcher.roll_back(switcher.begin(wanted))
      :connect => switcher.connect(wanted)
      :disconnect => switcher.disconnect(wanted)
    }
    :asking(switcher) => match call {
      :switch_to => switcher.switch_to(wanted)
      :begin_and_commit => switcher.commit(switcher.begin(wanted))
      :begin_and_roll_back => switcher.roll_back(switcher.begin(wanted))
      :connect => switcher.connect(wanted)
      :disconnect => switcher.disconnect(wanted)
    }
  }
}

pub fn Either.switch_to(edit self, wanted: [Connection]) { @ask(:switch_to, wanted) }

pub fn Either.connect(edit self, wanted: [Connection]) { @ask(:connect, wanted) }

pub fn Either.record_replacement(edit self, connection: Connection) {
  match edit self {
    :plain(switcher) => switcher.record_replacement(connection)
    :asking(switcher) => switcher.record_replacement(connection)
  }
}

pub fn Either.wear(self) -> List<Wear> {
  match self {
    :plain(switcher) => switcher.wear()
    :asking(switcher) => switcher.wear()
  }
}

pub type Stop = deadline | cancel

pub fn stop_after<E>(stop: Stop, time: Duration, work: fn() fails E) fails E {
  match stop {
    :deadline => tasks.limit_waits(time, work)
    :cancel => tasks.cancel_when(work, () => { _ = tasks.sleep(time) })
  }
}
