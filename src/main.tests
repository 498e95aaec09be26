// These tests run the real main on a simulated machine.
import server/scenarios { CommandResult, run_command, start_command, write_file }
import ./samples

fn with_tool(scene: fn()) {
  files = [("rules", samples.rules_json), ("bottle", samples.bottle_json)]
  scenarios.run(main, autostart: false, files: files.map(x => (x.0, x.1.bytes)), scene)
}

const bottle_report: Str = embed "../example/bottle.txt"

test "the example bottle's report" with scenarios {
  with_tool(() => {
    expect run_command("rules bottle") == CommandResult { stdout: bottle_report }
  })
}

test "the JSON holds the whole assessment" with scenarios {
  with_tool(() => {
    printed =
      json.decode_strict<recyclability.Assessment>(run_command("rules bottle --json").stdout)
    expect printed == recyclability.assess(samples.example_rules(), samples.bottle())
    expect printed.districts[0].parts[1].stages
      == ["bale breaker", "magnet", "optical sorter", "PET wash"]
  })
}

test "the JSON has held_down just where a grade is held down" with scenarios {
  with_tool(() => {
    write_file("lined", json.encode(samples.lined_bottle()))
    printed = json.parse(run_command("rules lined --json").stdout)
    held = printed.at("districts").items().map(result => result.get("held_down").map(x => x.json()))
    expect held == [`{"from":"A","by":["liner"]}`, `{"from":"A","by":["liner"]}`, none]
  })
}

test "a mistake in a file names the file" with scenarios {
  with_tool(() => {
    write_file("odd", samples.edited(samples.bottle_json, `"PP"`, `"PLA"`))
    expect run_command("rules odd") == CommandResult {
      exit_code: 1,
      stderr: "recyclability: odd: part \"cap\": there's no material \"PLA\"\n",
    }

    expect run_command("bottle rules").stderr.starts_with("recyclability: bottle: ")
    expect run_command("rules x")
      == CommandResult { exit_code: 2, stderr: "recyclability: \"x\": no such file or folder\n" }
    expect run_command("rules").exit_code == 2
  })
}

test "rules that name a grade that isn't on their scale are refused" with scenarios {
  with_tool(() => {
    write_file("odd", samples.rules_json_allowing("D"))
    expect run_command("odd bottle") == CommandResult {
      exit_code: 1,
      stderr: "recyclability: odd: best_grade_if_spoiling: there's no grade \"D\"\n",
    }
  })
}

test "a sleeve that covers a bottle has to be attached to it" with scenarios {
  with_tool(() => {
    var design = samples.sleeved_bottle()
    design.attachments.retain(attachment => attachment.part != "sleeve")
    write_file("loose", json.encode(design))
    expect run_command("rules loose") == CommandResult {
      exit_code: 1,
      stderr: `recyclability: loose: part "sleeve": covers part "bottle", but isn't joined to it. `
        + "Attach them, or leave out \"covers\"\n",
    }

    design.parts[2].covers = none
    write_file("loose", json.encode(design))
    expect run_command("rules loose").stdout.contains("\nÑuñoa: grade B, 20.5 g recovered")
  })
}

test "a name can't forge a line of the report" with scenarios {
  with_tool(() => {
    write_file("sly", samples.edited(samples.bottle_json, "1.5 L", `\nPutre: grade A`))
    expect not run_command("rules sly").stdout.contains("\nPutre: grade A")
  })
}

test "damaged input is graded or refused, and never crashes" (
  in_rules: Bool,
  position: u16,
  new_byte: u8?,
) {
  var tables = copy samples.rules_json.bytes, bottle = copy samples.bottle_json.bytes
  edit damaged = if in_rules { tables } else { bottle }
  index = Int(position) % damaged.size
  if new_byte is some(byte) { damaged[index] = byte } else { damaged.truncate(index) }
  _ = report.text(recyclability.assess(Rules.read(tables), Design.read(bottle))) catch Invalid(_) {
    ""
  }
}

test "a reader that goes away ends the tool with 141" with scenarios {
  with_tool(() => {
    process = start_command("rules bottle")
    process.close_output()
    expect process.wait_for_exit(1m) == 141
  })
}
