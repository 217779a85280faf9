import system { FakeLog, FakeStdout }

// The exact counts also show if a change gives another split for the same seed.
test "the demo prints its balance and its rounds" {
  var stdout = FakeStdout.new()
  code = with Console = edit stdout, Log = FakeLog.new() { main() }
  expect code == 0
  expect stdout.out.utf8_lossy() == """
    Training and testing, 80:20
    actual (wanted)       fold 0       fold 1
    all records      498 (497.6)  124 (124.4)
    nodule             76 (76.0)    19 (19.0)
    effusion         153 (152.8)    38 (38.2)
    fracture           21 (20.8)      5 (5.2)
    hernia               3 (4.8)      3 (1.2)

    Five-fold cross-validation
    round 0: train on 498 scans, test on 124
    round 1: train on 497 scans, test on 125
    round 2: train on 497 scans, test on 125
    round 3: train on 498 scans, test on 124
    round 4: train on 498 scans, test on 124
    round 0 has no hernia to test on
    round 2 has no hernia to test on
    round 4 has no hernia to test on

    """
}
