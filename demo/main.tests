import system { FakeEnv, FakeLog, FakeStdout }

fn output(take arguments: List<Text>) -> Text {
  var stdout = FakeStdout.new()
  code = with Console = edit stdout, Log = FakeLog.new(), Env = FakeEnv { arguments } { main() }
  expect code == 0
  stdout.out.utf8_lossy()
}

test "with no arguments, it reads the sample" {
  expect output([]).lines() == [
    "#1       0..4     AQUA",
    "#3       6..20    1,2-hexanediol",
    "#5       22..52   Peg 40 hydrogenated castor-oil",
    "unknown  54..63   Moon Dust",
    "#6       65..82   BEURRE DE KARITÉ",
    "#7       85..92   CI77891",
  ]
}

test "it reads the label that it's given" {
  expect output(["Eau, Mica"]) == "#1       0..3     Eau\nunknown  5..9     Mica\n"
}
