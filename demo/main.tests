import system { FakeLog, FakeStdout }

test "the lesson shows each kind of feedback" {
  var stdout = FakeStdout.new()
  code = with Console = edit stdout, Log = FakeLog.new() { main() }
  expect code == 0
  expect stdout.out.utf8_lossy().contains(
    each(
      "This is 薬, written correctly.",
      "Your stroke 2 is out of order.",
      "Your stroke 6 is reversed.",
      "Stroke 4 of the model is missing.",
      "Your stroke 5 is extra.",
      "Your stroke 1 runs strokes 1, 2 and 3 of the model together.",
      "Your strokes 2 and 3 make stroke 2 of the model.",
      "This looks like 末, not 未.",
      "It could be read as 力 or カ.",
      "The strokes are right for ソ.\n  It could be read as ソ or ン.",
      "The strokes are right for ン.\n  It could be read as ン or ソ.",
    )
  )
}
