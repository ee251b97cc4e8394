// Helpers that run the whole command on a simulated machine. The tests are in end_to_end/, by
// topic.
import server/scenarios { CommandResult, run_command, write_file }
import ./clocks { TickingClock }
import ./limits { Verdict }

pub const limits_file = "test,low,high\n100,>=4.75,<=5.25\n200,>0,<0.5\n300,,<=85\n400,,\n"
pub const first_file = "test,value\n100,5.25\n200,0.5\n\n200,0\n300,-inf\n300,nan\n999,1\n400,1\n"
pub const second_file = "test,value\n999,nan\n200,0.5\n"
pub const one_limit = "test,low,high\n100,>=4.75,<=5.25\n"

// Has the mistake of letting a reading through on the exclusive bound of test 200.
fn faulty_check(table: Table, batch: Batch) -> List<Verdict> {
  var verdicts = table.check(batch)
  for i, value in batch.values {
    if batch.test_numbers[i] == 200 and value == 0.5 { verdicts[i] = :pass }
  }

  verdicts
}

// The versions of the tool that a test can run. A faulty one has `faulty_check` for its table's
// checker, and a `SpanSize` lets small files be divided.
pub type Tool =
  | real
  | faulty
  | real_in_spans(SpanSize)
  | faulty_in_spans(SpanSize)
  | on_ticking_clock(SpanSize)

fn Tool.run(self) -> u8 {
  match self {
    :real => main()
    :faulty => command(survey.usual_span_size, faulty_check)
    :real_in_spans(span_size) => command(span_size, Table.check)
    :faulty_in_spans(span_size) => command(span_size, faulty_check)
    :on_ticking_clock(span_size) => with FineClock = TickingClock {} {
      command(span_size, Table.check)
    }
  }
}

// Plays the scene on a machine that has the tool and these three files.
pub fn with_tool(tool: Tool, scene: fn()) {
  scenarios.run(
    () => tool.run(),
    autostart: false,
    files: [("limits", limits_file), ("a", first_file), ("b", second_file)],
    scene,
  )
}

// Runs one command on such a machine, with these texts in lot.csv and limits.csv.
pub fn run_once(
  tool: Tool,
  arguments: Str,
  lot: Str,
  limits_text: Str = one_limit,
) -> CommandResult {
  var ran = CommandResult {}
  with_tool(tool, () => {
    write_file("lot.csv", lot)
    write_file("limits.csv", limits_text)
    ran = run_command(arguments)
  })

  ran
}

// Takes the timings out of a report that has to have them. They mean nothing on the simulated
// clock, which stands still during a call. They're tested on a `TickingClock`, and on the real
// clock by test/timing.sh and test/divided.sh.
pub fn without_timings(ran: CommandResult) -> CommandResult {
  paragraphs = ran.stdout.split_text("\n\n").list()
  expect paragraphs.size == 4
  expect paragraphs[1].starts_with("Time to check") and paragraphs[2].starts_with("Time to compile")
  CommandResult { ..ran, stdout: "{paragraphs[0]}\n\n{paragraphs[3]}" }
}

// Returns the part of a report that's about the station, and the ending that follows the timings.
pub fn around_timings(ran: CommandResult) -> (Text, Text) {
  paragraphs = ran.stdout.split_text("\n\n").list()
  expect paragraphs.size == 5
  expect paragraphs[2].starts_with("Time to check") and paragraphs[3].starts_with("Time to compile")
  (paragraphs[1], paragraphs[4])
}

pub fn refusal(message: Str) -> CommandResult {
  CommandResult { exit_code: 2, stderr: "limitbench: {message}\n" }
}
