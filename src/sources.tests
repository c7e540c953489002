// What's said of quoting that isn't valid CSV.
import sim
import server/scenarios { CommandResult, run_command, write_file }
import ./main { with_tool }
import ./tables { report_on, small_sizes }

test "text after a closing quote says where the quote was opened, if that's earlier"
    with scenarios {
  with_tool(() => {
    message = "line 4: there's text after a cell's closing quote, which was opened on line 2\n"
    write_file(
      "t.csv",
      "region,lat,lon,note\nPeru,-12,-72,\"old road\nPeru,-12,-72,litter\nPeru,-12,-72,\"wet, dark\"\n",
    )
    expect run_command("-r boxes t.csv")
      == CommandResult { exit_code: 2, stderr: "proofread: t.csv, {message}" }

    write_file(
      "noted",
      "region,south,north,west,east,note\nA,0,1,2,3,\"atlas\nB,0,1,2,3,\nC,0,1,2,3,\"map, old\"\n",
    )
    expect run_command("-r noted good")
      == CommandResult { exit_code: 2, stderr: "proofread: noted, {message}" }
  })
}

test "text after a closing quote names no other line if just the row began earlier" with scenarios {
  with_tool(() => {
    table = "region,lat,lon,a,b\nPeru,-12,-72,\"under\nbark\",\"old\" road\n"
    expect run_command("-r boxes -", input: table).stderr
      == "proofread: standard input, line 3: there's text after a cell's closing quote\n"
  })
}

test "broken quoting names the line of its opening quote, wherever the table is cut" (
  count: u8,
  buffer: u8,
  section: u8,
) {
  (separator, line_end) = (sim.one_of([",", ";", "\t"]), sim.one_of(["\n", "\r\n", "\r"]))
  good = ["x", "5\"", "\"\"", " \"a, b\" ", "\"a\n\"\"b\"\"\nc\""]
  start = "Kenya,1,36"

  // The broken cell may be in the headings, or may follow a good cell of several lines.
  var before = sim.one_of(["", "\u{feff}", "\n"]) + "region,lat,lon,a,b,"
  for _ in 0..count % 8 { before.add("{sim.one_of(good)}\n{start},") }
  if Sim.below(2) == 0 { before.add("{sim.one_of(good)},") }

  var broken: Text = sim.one_of(["\"old road", " \"old road", "\"", "\"the \"\"old\"\" road"])
  for _ in 0..Sim.below(4) { broken.add("\n{start},{sim.one_of(["x", "\"\",", "\n"])}") }
  broken.add(sim.one_of([" \"wet, dark\"", "3\"S", " \" wet\"", "x\" \"y\""]))

  after = "\n{start},{sim.one_of(good)}\n"
  text = (before + broken + after).replace(",", separator).replace("\n", line_end)
  trace(text)
  opened = 1 + before.count("\n")
  closed = opened + broken.count("\n")
  expected = "line {closed}: there's text after a cell's closing quote"
    + if closed > opened { ", which was opened on line {opened}" } else { "" }

  expect report_on(text, small_sizes(buffer, section)) == expected
}
