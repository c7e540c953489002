// Rewrites a table or the boxes while they're being read.
import io
import sim
import tasks
import server/scenarios { run_command, write_file }
import ./main { with_tool }
import ./regions
import ./review
import ./samples
import ./tables { ReadSizes, TableReader }

// A command that prints how many of the table's records are inside, or exits with 2 if it changed.
fn count_inside() -> u8 {
  atlas = regions.read_atlas(samples.boxes) catch _ { panic("the boxes are valid") }
  sizes = ReadSizes { min_section: 20 }
  sections = TableReader { atlas, sizes }.read("table") catch e {
    return if e is io.Error(error) and error.reason is :changed { 2 } else { 1 }
  }

  Console.print("{review.review(sections).counts.inside}")
  0
}

test "no row is dropped between sections if the file is rewritten meanwhile" with scenarios {
  // The quoted line break makes a section guess wrongly, so that it's read again at the end.
  before = "region,lat,lon\nKenya,1.0,36\n\"Kenya \n\",1,36\n" + "Kenya,1,36\n".repeat(4)
  after = "region,lat,lon\n" + "Kenya,1,36\n".repeat(6) + "\n".repeat(6)
  scenarios.run(count_inside, autostart: false, () => {
    var answers = Set<(Int, Text)>()
    for operation in 1..=20 {
      write_file("table", before)
      (run, rewrite) = sim.pause_at_file_operation(
        operation,
        1m,
        () => run_command(""),
        _ => io.open_to_write("table").write_at(0, after),
      )

      if operation == 20 { expect rewrite is none }  // So no operation was left out.
      answers.add((run.exit_code, run.stdout))
    }

    expect answers.keys().sorted() == [(0, "6\n"), (2, "")]
  })
}

// Two writes within one tick of the disk's clock get the same time, so this lets the tick pass.
fn write_old_file(name: Str, text: Str) {
  write_file(name, text)
  _ = tasks.sleep(1s)
}

test "a table that's rewritten or added to while it's read isn't reported on" with scenarios {
  before = "region,lat,lon\n" + "Kenya,1,36\n".repeat(3) + "Kenya,9,36\n".repeat(3)
  after = each(
    "region,lat,lon\n" + "Kenya,9,36\n".repeat(3) + "Kenya,1,36\n".repeat(3),
    before + "Kenya,1,36\n",
  )
  scenarios.run(count_inside, autostart: false, () => {
    write_old_file("table", before)
    (run, rewrite) = sim.pause_at_file_operation(
      5,
      1m,
      () => run_command(""),
      _ => io.open_to_write("table").write_at(0, after),
    )

    expect rewrite is not none and (run.exit_code, run.stdout) == (2, "")
  })
}

// Overwrites a file just before each of the command's file operations in turn. The command has to
// give the answer for one version of the file, or else stop with 2.
fn expect_one_version(arguments: Str, name: Str, before: Str, after: Str) {
  answers = [after, before].map(version => {
    write_file(name, version)
    run_command(arguments)
  })

  for operation in 1..100 {
    write_old_file(name, before)
    (run, rewrite) = sim.pause_at_file_operation(
      operation,
      1m,
      () => run_command(arguments),
      _ => io.open_to_write("./{name}").write_at(0, after),
    )

    if rewrite is none { return }
    expect answers.has(run) or (run.exit_code, run.stdout) == (2, "")
  }

  panic("some operations were left out")
}

fn kenyan_table(are_inside: [Bool]) -> Text {
  "region,lat,lon\n" + are_inside.map(is_in => "Kenya,{if is_in { 1 } else { 9 }},36\n").join("")
}

test "a report is true of one version of its table" (
  before: [Bool; 6],
  after: [Bool; 6],
  added: Bool?,
) with scenarios {
  var longer = copy after[..]
  if added is some(row) { longer.push(row) }
  scenarios.run(count_inside, autostart: false, () => {
    expect_one_version("", "table", kenyan_table(before), kenyan_table(longer))
  })
}

// The record in "good" is inside the box at `at`, which is 0 or 1, and the boxes are far apart.
fn two_boxes(at: Int) -> Text {
  rows = [0, 1].map(n => "Peru,-19,0,{if n == at { "-82,-68" } else { "+68,+82" }}\n")
  "region,south,north,west,east\n" + rows.join("\n".repeat(10_000))
}

test "a report is true of one version of the boxes" with scenarios {
  with_tool(() => expect_one_version("-r two good", "two", two_boxes(1), two_boxes(0)))
}
