fn bench() -> Layout {
  Layout(["psu", "siggen"], ["dut", "scope", "meter"], 10ms, 1000)
}

fn path(row: Str, column: Str) -> Connection { Connection { row, column } }

test "a layout that makes no sense is refused" {
  expect Layout(["a", "b", "a"], ["x"], 1ms, 1) fails :repeated_row("a")
  expect Layout(["a"], ["x", "x"], 1ms, 1) fails :repeated_column("x")
  expect Layout(["a"], ["x"], each(0s, -1ms), 1) fails :settle_time_not_positive
  expect Layout(["a"], ["x"], 1ms, each(0, -1)) fails :rated_life_not_positive
  expect Layout(["a"], ["x"], 1ms, 1, command_time: each(-1us, -1ms)) fails :command_time_negative
}

test "the command time is zero unless it's given" {
  expect bench().command_time == 0s
  time = each(0s, 20ms)
  expect Layout(["a"], ["x"], 1ms, 1, command_time: time).command_time == time
}

test "an answer time has to be more than zero" {
  expect bench().with_answer_time(1us).answer_time == 1us
  expect bench().with_answer_time(each(0s, -1ms)) fails AnswerTimeNotPositive {}
}

test "a row and a column may share a name" {
  layout = Layout(["a", "b"], ["b"], 1ms, 1)
  expect layout.relay(path("b", "b")) == Relay { row: 2, column: 1 }
}

test "rows and columns are numbered from 1" {
  expect bench().relay(path("psu", "meter")) == Relay { row: 1, column: 3 }
  expect bench().connection(Relay { row: 2, column: 1 }) == path("siggen", "dut")
}

test "a source may feed several columns, and a repeat is ignored" {
  routing =
    routing_for_request(bench(), [path("psu", "scope"), path("psu", "dut"), path("psu", "scope")])
  expect routing.relays() == [Relay { row: 1, column: 2 }, Relay { row: 1, column: 1 }]
}

test "a name that the matrix doesn't have is refused" {
  expect routing_for_request(bench(), [path("dut", "dut")]) fails :unknown_row("dut")
  expect routing_for_request(bench(), [path("psu", "psu")]) fails :unknown_column("psu")
}

test "two sources on one column are refused, by name" {
  wanted = [path("psu", "dut"), path("psu", "scope"), path("siggen", "dut")]
  _ = routing_for_request(bench(), wanted) catch refusal {
    expect "{refusal}" == "psu and siggen can't both be connected to dut"
  }

  expect routing_for_request(bench(), wanted) fails :two_sources(_, _)
}

test "a request with two faults is refused for the first" {
  (clash, unknown) = ([path("psu", "dut"), path("siggen", "dut")], [path("oven", "dut")])
  expect routing_for_request(bench(), clash.list() + unknown) fails :two_sources(_, _)
  expect routing_for_request(bench(), unknown.list() + clash) fails :unknown_row("oven")
}

expect "{path("psu", "dut")}" == "psu to dut"
