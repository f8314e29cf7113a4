import system { FakeEnv, FakeLog, FakeStdin, FakeStdout }

// Returns the exit code and the output of a report on 2,000 records. Whole, they add up to 101,000.
// The two blank ones and the malformed one would each be worth 1.
fn run_demo(typed: Str) -> (u8, Text) {
  var stdout = FakeStdout.new()
  code = with Console = edit stdout,
      Log = FakeLog.new(),
      Stdin = FakeStdin.new(typed),
      Env = FakeEnv { arguments: ["2000"] } {
    main()
  }

  (code, stdout.out.utf8_lossy())
}

test "each option gives its own total" {
  (typed, total) = each(("1 4200\n", "105,197"), ("2\n", "100,997"), ("3\n", "90,897"))
  (code, output) = run_demo(typed)
  expect code == 0 and output.ends_with("The total is {total}.\n")
}

test "the job goes on waiting through mistakes, until the input ends" {
  (code, output) = run_demo("4\n1\n")
  expect code == 1
  expect output == """
    Paused by malformed record (1800)
      in amount_of(number = 1800, amount = 0)
      in add_up(count = 2000, number = 1800, amount = 100, total = 90897)
      in overnight(count = 2000, total = 0)
      with blanks = 2
    Options:
      1. use this amount <value>, in amount_of
      2. skip the record, in add_up
      3. report the total so far, in add_up
    Type an option's number, and then its value if it takes one.
    Refused: that restart needs a value.

    """
}

test "a line that's far too long is only a mistake" {
  (code, output) = run_demo("{"x".repeat(2000)}\n2\n")
  expect code == 0 and output.ends_with("The total is 100,997.\n")
}

// This goes well past the longest line that's read.
type LineSize = Int where 0 <= it <= 5000

test "no line that isn't a choice ends the job" (text: Text, size: LineSize) {
  line = text.replace("\n", "").first_bytes(size).pad_end(size)
  (code, output) = run_demo("?{line}\n2\n")
  expect code == 0 and output.ends_with("The total is 100,997.\n")
}
