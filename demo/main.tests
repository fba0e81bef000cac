import system { FakeLog, FakeStdout }

test "the demo warns, answers one pixel and refuses two" {
  var stdout = FakeStdout.new()
  code = with Console = edit stdout, Log = FakeLog.new() { main() }
  expect code == 0
  expect stdout.out.utf8_lossy().lines() == [
    "warning: the model folds at radius 1.051, before the image's corners",
    "(100.00, 150.00) is ideally at (80.70, 141.96)",
    "(5.00, 5.00) is refused: the pixel is beyond the radius where the lens model folds back",
    "(700.00, 240.00) is refused: the pixel is outside the image",
  ]
}
