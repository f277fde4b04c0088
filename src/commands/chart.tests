// Tests of `chart`: its options, and then saving.
import server/scenarios { CommandResult, read_file, read_file_bytes, run_command, write_file }
import /src/main { draft, one_train, with_tool }

test "chart shows the times that are asked for" with scenarios {
  with_tool(() => {
    night = run_command("chart in --from 23:00 --to 01:00 --scale 10").stdout
    expect night.contains(">00:30<") and not night.contains("<polyline")
    expect run_command("chart in --from 04:00 --to 04:00").stdout.count(">04:00<") == 4
    from_alone = run_command("chart in --from 06:00")
    expect from_alone.exit_code == 2 and from_alone.stdout == ""
    expect from_alone.stderr.contains("--from and --to go together")
    expect run_command("chart in --from 4 --to 5:00").stderr.contains("must be a time")
    expect run_command("chart in --scale 0").exit_code == 2
  })
}

test "chart prints the picture or saves it, and says if it can't" with scenarios {
  with_tool(() => {
    printed = run_command("chart in")
    expect printed.exit_code == 0 and printed.stdout.starts_with("<svg")
    expect run_command("chart in -o out.svg") == CommandResult {}
    expect read_file("out.svg") == printed.stdout
    expect run_command("chart in -o missing/out.svg").exit_code == 3
  })
}

test "chart never overwrites a timetable, finished or not, however it reads its own"
    with scenarios {
  (source, out, contents) =
    each(("in", "./in", one_train), ("-", "in", one_train), ("in", "draft.txt", draft))
  stderr = "train-graph: --out would overwrite {out}, which isn't a chart\n"
  with_tool(() => {
    expect run_command("chart {source} --out {out}", input: one_train)
      == CommandResult { exit_code: 2, stderr }
    expect read_file(out.trim_prefix("./")) == contents
  })
}

const beginnings: List<Text> = ["", "<svg", "<sv", "<SVG", " <svg", "# <svg", "<?xml", one_train]

test "chart replaces only an empty file or a chart" (choice: u8, rest: List<u8>) with scenarios {
  contents = concat([beginnings[Int(choice) % beginnings.size], rest])
  with_tool(() => {
    write_file("out", contents)
    saved = run_command("chart in --out out")
    if contents.is_empty() or contents.starts_with("<svg") {
      expect saved == CommandResult {} and read_file("out") == run_command("chart in").stdout
    } else {
      expect saved.exit_code == 2 and read_file_bytes("out") == contents
    }
  })
}
