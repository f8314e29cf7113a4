import file_details
import system { FakeEnv, FakeLog, FakeStdin, FakeStdout, any_path }
import server/scenarios { CommandResult, HostProcess, read_file_bytes, run_command, write_file }

// Returns the exit code and the output of a report on 2,000 records. Whole, they add up to 101,000.
// The two blank ones and the malformed one would each be worth 1.
fn run_demo(typed: Str) -> (u8, Text) {
  var stdout = FakeStdout.new()
  code = with Console = edit stdout,
      Log = FakeLog.new(),
      Stdin = FakeStdin.new(typed),
      Env = FakeEnv { arguments: ["2000"] } {
    main()
  }

  (code, stdout.out.utf8_lossy())
}

test "each option gives its own total" {
  (typed, total) = each(("1 4200\n", "105,197"), ("2\n", "100,997"), ("3\n", "90,897"))
  (code, output) = run_demo(typed)
  expect code == 0 and output.ends_with("The total is {total}.\n")
}

test "the job goes on waiting through mistakes, until the input ends" {
  (code, output) = run_demo("4\n1\n")
  expect code == 1
  expect output == """
    Paused by malformed record (1800)
      in amount_of(number = 1800, amount = 0)
      in add_up(count = 2000, number = 1800, amount = 100, total = 90897)
      in overnight(count = 2000, total = 0)
      with blanks = 2
    Options:
      1. use this amount <value>, in amount_of
      2. skip the record, in add_up
      3. report the total so far, in add_up
    Type an option's number, and then its value if it takes one.
    Refused: that restart needs a value.

    """
}

test "a line that's far too long is only a mistake" {
  (code, output) = run_demo("{"x".repeat(2000)}\n2\n")
  expect code == 0 and output.ends_with("The total is 100,997.\n")
}

// This goes well past the longest line that's read.
type LineSize = Int where 0 <= it <= 5000

test "no line that isn't a choice ends the job" (text: Text, size: LineSize) {
  line = text.replace("\n", "").first_bytes(size).pad_end(size)
  (code, output) = run_demo("?{line}\n2\n")
  expect code == 0 and output.ends_with("The total is 100,997.\n")
}

fn with_demo(scene: fn()) { scenarios.run(main, autostart: false, scene) }

test "a report on no records only prints its total" with scenarios {
  with_demo(() => expect run_command("0") == CommandResult { stdout: "The total is 0.\n" })
}

test "the total so far isn't offered at the first record" with scenarios {
  with_demo(() => {
    result = run_command("1", input: "3\n1 5\n")
    expect result.exit_code == 0
    expect result.stdout.cut_text("Options:\n").1 == """
        1. use this amount <value>, in amount_of
        2. skip the record, in add_up
      Type an option's number, and then its value if it takes one.
      The total is 5.

      """
  })
}

test "wrong arguments get the usage, and make no file" with scenarios {
  arguments = each("x", "-1", "1000 s t")
  with_demo(() => {
    before = file_names()
    expect run_command(arguments)
      == CommandResult { exit_code: 2, stderr: "usage: demo [RECORDS [FILE]]\n" }
    expect file_names() == before
  })
}

fn file_names() -> List<Text> { scenarios.main_host().run_function(() => io.list_names(".")) }

test "a later run carries on from the file, if it's for the same count" with scenarios {
  with_demo(() => {
    first = run_command("10000000 night")
    expect first.exit_code == 1 and first.stdout.contains("with blanks = 9000\n")
    save = read_file_bytes("night") else panic("the pause should have been saved")

    expect run_command("5000 night") == refusal("the save is for another count of records")
    expect read_file_bytes("night") == save

    expect run_command("10000000 night", input: "1 4200\n")
      == CommandResult { stdout: "{first.stdout}The total is 504,994,199.\n" }
    expect read_file_bytes("night") is none
  })
}

test "an amount that causes a second pause replaces the save" with scenarios {
  second_pause = """
    Paused by overflow (45448)
      in add_up(count = 1000, number = 900, amount = 9223372036854775807, total = 45448)
      in overnight(count = 1000, total = 0)
      with blanks = 1
    Options:
      1. report the total so far, in add_up

    """
  with_demo(() => {
    first = run_command("1000 s", input: "1 9223372036854775807\n")
    expect first.exit_code == 1 and first.stdout.ends_with(second_pause)
    expect run_command("1000 s", input: "1\n")
      == CommandResult { stdout: "{second_pause}The total is 45,448.\n" }
    expect read_file_bytes("s") is none
  })
}

fn refusal(reason: Str) -> CommandResult {
  CommandResult { exit_code: 1, stderr: "can't carry on: {reason}\n" }
}

// Starting over would show the same pause, so this save has a job that couldn't come from that.
test "it's the file's job that carries on" with scenarios {
  save = Job(build_report().program, [3]).save(note_for(2000))
  with_demo(() => {
    write_file("night", save)
    expect run_command("2000 night") == CommandResult { stdout: "The total is 9.\n" }
  })
}

test "a file that's refused is left alone" with scenarios {
  var builder = Builder()
  other = builder.function("other", [], (edit _) => {})
  (contents, reason) = each(
    (List<u8>(), "the save is damaged"),
    (copy "a letter".bytes, "the save is damaged"),
    (Job(builder.build(other)).save(note_for(2000)), "the save is from another program"),
  )

  with_demo(() => {
    write_file("night", contents)
    expect run_command("2000 night", input: "2\n") == refusal(reason)
    expect read_file_bytes("night") == contents
  })
}

test "a file that can't be read isn't taken for a missing one" with scenarios {
  with_demo(() => {
    write_file("night/inside", "kept")
    result = run_command("2000 night", input: "2\n")
    expect result == refusal(`"night": it's a folder`)
    expect run_command("2000 night/inside/") == refusal(`"night/inside/": it isn't a folder`)
  })
}

test "if the job can't be saved, the operator is told and still asked" with scenarios {
  (path, reason) =
    each(("nowhere/night", "no such file or folder"), ("letter/night", "it isn't a folder"))
  with_demo(() => {
    write_file("letter", "")
    result = run_command("2000 {path}", input: "2\n")
    expect result.exit_code == 0 and result.stdout.ends_with("The total is 100,997.\n")
    expect result.stderr == "can't save the job: \"{path}\": {reason}\n"
  })
}

test "a save outlasts a power cut while the operator is being asked" with scenarios {
  with_demo(() => {
    _ = scenarios.start_command("2000 night")
    scenarios.wait(1m)
    scenarios.power_loss()
    expect read_file_bytes("night") is not none
    expect run_command("2000 night", input: "2\n").stdout.ends_with("The total is 100,997.\n")
  })
}

test "a save that fails leaves the last one whole" with scenarios {
  with_demo(() => {
    _ = run_command("2000 night")
    save = read_file_bytes("night") else panic("the pause should have been saved")
    scenarios.set_disk_fault(:full)
    expect run_command("2000 night").stderr.starts_with("can't save the job: ")
    expect read_file_bytes("night") == save
  })
}

// Returns a run that's waiting at its question.
fn start_waiting(arguments: Str) -> HostProcess {
  run = scenarios.start_command(arguments)
  scenarios.wait_for(1m, () => run.stdout().contains("Options:"))
  run
}

// Has a waiting run skip its record, and returns the last line that it prints.
fn skip_record(run: HostProcess) -> Text {
  run.type_text("2\n")
  expect run.wait_for_exit(1m) == 0 and run.stderr() == ""
  run.stdout().lines().last() else panic("it has asked")
}

fn kill(run: HostProcess) {
  run.signal(:kill)
  expect run.wait_for_exit(1m) is not none
}

const in_use = "the file is in use by another run"

test "a file belongs to one run until it ends" with scenarios {
  with_demo(() => {
    first = start_waiting("1000 s")
    save = read_file_bytes("s") else panic("the pause should have been saved")
    expect run_command("1000 s", input: "1 4200\n") == refusal(in_use)
    expect run_command("2000 s") == refusal(in_use)
    expect read_file_bytes("s") == save

    expect skip_record(first) == "The total is 50,498."
    expect read_file_bytes("s") is none
    expect run_command("2000 s", input: "2\n").stdout.ends_with("The total is 100,997.\n")
  })
}

test "a run doesn't keep one with another file out, or any once it's killed" with scenarios {
  with_demo(() => {
    first = start_waiting("1000 s")
    expect run_command("2000 t", input: "2\n").stdout.ends_with("The total is 100,997.\n")

    kill(first)
    expect read_file_bytes("s") is not none
    expect run_command("1000 s", input: "1 4200\n").stdout.ends_with("The total is 54,698.\n")
  })
}

test "a name that's as long as can be is locked too, apart from one that's nearly the same"
    with scenarios {
  stem = "n".repeat(each(199, 254))
  with_demo(() => {
    first = start_waiting("1000 {stem}a")
    expect run_command("1000 {stem}a") == refusal(in_use)
    expect skip_record(start_waiting("2000 {stem}b")) == "The total is 100,997."
    expect skip_record(first) == "The total is 50,498."
  })
}

test "a run can't save over another file's lock" with scenarios {
  with_demo(() => {
    early = start_waiting("2000 .s.demo-lock")
    first = start_waiting("1000 s")
    early.type_text("2\n")
    expect early.wait_for_exit(1m) == 0 and early.stderr().starts_with("can't save the job: ")
    expect run_command("1000 s") == refusal(in_use)
    kill(first)
  })
}

test "a run that couldn't lock its file leaves a later run's save there" with scenarios {
  with_demo(() => {
    early = start_waiting("1000 vol/s")
    write_file("vol/letter", "")
    later = start_waiting("2000 vol/s")
    save = read_file_bytes("vol/s") else panic("the pause should have been saved")

    // This amount pauses it again.
    early.type_text("1 {Int.max_value()}\n1\n")
    expect early.wait_for_exit(1m) == 0 and early.stderr().count("can't save the job: ") == 2
    expect read_file_bytes("vol/s") == save
    kill(later)
  })
}

test "a save that can't be locked is still carried on from" with scenarios {
  with_demo(() => {
    write_file(".s.demo-lock/inside", "")
    write_file("s", Job(build_report().program, [3]).save(note_for(2000)))
    expect run_command("2000 s") == CommandResult {
      stdout: "The total is 9.\n",
      stderr: "can't remove the save: \".s.demo-lock\": it's a folder\n",
    }
  })
}

test "a lock file that can only be read, as a colleague's may be, still works" with scenarios {
  with_demo(() => {
    _ = run_command("1000 s")
    scenarios.main_host().run_function(() => file_details.chmod(".s.demo-lock", 0o444))
    first = start_waiting("1000 s")
    expect run_command("1000 s") == refusal(in_use)
    expect skip_record(first) == "The total is 50,498."
  })
}

fn make_link(target: Str, at: Str) {
  scenarios.main_host()
    .run_function(() => file_details.make_symlink(any_path(target), any_path(at)))
}

fn target_of(link: Str) -> Text {
  scenarios.main_host().run_function(() => file_details.link_target(any_path(link))).utf8_lossy()
}

test "a link stands for the file that it leads to, and stays" with scenarios {
  with_demo(() => {
    write_file("vol/letter", "")
    expect run_command("1000 vol/night").exit_code == 1
    make_link("vol/night", "link")
    expect run_command("1000 link", input: "2\n").stdout.ends_with("The total is 50,498.\n")
    expect read_file_bytes("vol/night") is none and target_of("link") == "vol/night"

    next = start_waiting("2000 link")
    expect next.stdout().starts_with("Paused by malformed record (1800)")
    expect read_file_bytes("vol/night") is not none
    expect run_command("2000 vol/night", input: "2\n") == refusal(in_use)
    kill(next)
  })
}

test "a link into a folder that isn't there is a file that can't be saved" with scenarios {
  target = each("nowhere/night", "letter/night")
  with_demo(() => {
    write_file("letter", "")
    make_link(target, "link")
    result = run_command("2000 link", input: "2\n")
    expect result.exit_code == 0 and result.stdout.ends_with("The total is 100,997.\n")
    expect result.stderr.lines() is [warning] and warning.starts_with("can't save the job: ")
    expect target_of("link") == target
  })
}

test "a link that leads to itself is refused" with scenarios {
  with_demo(() => {
    make_link("link", "link")
    expect run_command("2000 link") == refusal(`"link": the path or the operation is invalid`)
  })
}

test "a run keeps its file when its link is pointed at another run's" with scenarios {
  with_demo(() => {
    make_link("s", "link")
    (first, second) = (start_waiting("1000 link"), start_waiting("2000 t"))
    scenarios.main_host().run_function(() => io.remove("link"))
    make_link("t", "link")
    expect skip_record(first) == "The total is 50,498."
    expect read_file_bytes("s") is none and read_file_bytes("t") is not none
    kill(second)
  })
}

test "a second run can come at any moment of the first" with scenarios {
  (arguments, typed) = (each("1000 s", "1000 link", "2000 s"), each("", "1 4200\n"))
  with_demo(() => {
    make_link("s", "link")
    if each(false, true) { _ = run_command("1000 s") }
    scenarios.check_concurrent(
      "1000 s",
      arguments,
      busy: [in_use],
      first_input: "2\n",
      second_input: typed,
    )
  })
}

table File | path: Str {
  first    | "s"
  beside   | "s.lock"
  below    | "vol/s"
}

table Count | records: Int | total: Str {
  small     | 1000         | "50,498"
  large     | 2000         | "100,997"
}

// How a run is given its file.
type Route = direct | link | link_to_link | linked_folder

fn Route.to(self, file: File) -> Text {
  match self {
    :direct => file.path
    :link => file.name
    :link_to_link => "vol/{file.name}"
    :linked_folder => "top/{file.path}"
  }
}

// Where each link is, and what it holds.
const links: List<(Text, Text)> = [
  ("first", "s"),
  ("beside", "s.lock"),
  ("below", "vol/s"),
  ("vol/first", "../first"),
  ("vol/beside", "../beside"),
  ("vol/below", "../below"),
  ("top", "."),
]

type Step = start(File, Route, Count) | answer(File) | end_input(File) | kill(File)

// The run that's waiting with each file, and the save that each should hold.
data Night { runs: Map<File, HostProcess> = Map(), saves: Map<File, Saved> = Map() }
data Saved { count: Count, bytes: List<u8> }

fn Night.take_step(edit self, step: Step) {
  match step {
    :start(file, route, count) => @start(file, route, count)
    :answer(file) => {
      run = @runs.swap_remove(file) else return
      saved = @saves.swap_remove(file) else panic("a run saves before it waits")
      expect skip_record(run) == "The total is {saved.count.total}."
    }
    :end_input(file) => {
      run = @runs.swap_remove(file) else return
      run.close_input()
      expect run.wait_for_exit(1m) == 1
    }
    :kill(file) => kill(@runs.swap_remove(file) else return)
  }
}

fn Night.start(edit self, file: File, route: Route, count: Count) {
  arguments = "{count.records} {route.to(file)}"
  if @runs.has(file) {
    expect run_command(arguments, input: "2\n") == refusal(in_use)
  } else if @saves.get(file) is some(saved) and saved.count != count {
    expect run_command(arguments, input: "2\n") == refusal("{OtherCount {}}")
  } else {
    @runs[file] = start_waiting(arguments)
    bytes = read_file_bytes(file.path) else panic("the pause should have been saved")
    _ = @saves.get_or_insert(file, Saved { count, bytes })
  }
}

test "however runs overlap, a save is only changed by the one that has its file" (steps: List<Step>)
    with scenarios {
  with_demo(() => {
    write_file("vol/letter", "")
    for (link, target) in links { make_link(target, link) }
    var night = Night {}
    for step in steps.first_items(20) {
      night.take_step(step)
      for file in File.all {
        expect read_file_bytes(file.path) == night.saves.get(file)?.bytes
      }
    }

    for (link, target) in links { expect target_of(link) == target }
    for _, run in night.runs { kill(run) }
  })
}
