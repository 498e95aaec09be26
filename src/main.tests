// These tests run the real main on a simulated machine.
import server/scenarios { CommandResult, run_command, start_command, write_file }
import ./samples

fn with_tool(scene: fn()) {
  files = [("rules", samples.rules_json), ("bottle", samples.bottle_json)]
  scenarios.run(main, autostart: false, files: files.map(x => (x.0, x.1.bytes)), scene)
}

const bottle_report: Str = embed "../example/bottle.txt"
const bottle_result: Str = embed "../example/bottle.result.json"
const sleeved_report: Str = embed "../example/sleeved-bottle.txt"
const sleeved_result: Str = embed "../example/sleeved-bottle.result.json"

test "the example bottle's report" with scenarios {
  with_tool(() => {
    expect run_command("rules bottle") == CommandResult { stdout: bottle_report }
    expect run_command("rules bottle --json") == CommandResult { stdout: bottle_result }
  })
}

test "the example yoghurt drink's report" with scenarios {
  with_tool(() => {
    write_file("sleeved", samples.sleeved_json)
    expect run_command("rules sleeved") == CommandResult { stdout: sleeved_report }
    expect run_command("rules sleeved --json") == CommandResult { stdout: sleeved_result }
  })
}

test "the JSON holds the whole assessment" with scenarios {
  with_tool(() => {
    printed =
      json.decode_strict<recyclability.Assessment>(run_command("rules bottle --json").stdout)
    expect printed == recyclability.assess(samples.example_rules(), samples.bottle())
    expect printed.districts[0].parts[1].stages
      == ["bale breaker", "magnet", "optical sorter", "PET wash"]
  })
}

test "the JSON has held_down just where a grade is held down" with scenarios {
  with_tool(() => {
    write_file("lined", json.encode(samples.lined_bottle()))
    printed = json.parse(run_command("rules lined --json").stdout)
    held = printed.at("districts").items().map(result => result.get("held_down").map(x => x.json()))
    expect held == [`{"from":"A","by":["liner"]}`, `{"from":"A","by":["liner"]}`, none]
  })
}

test "populations add a summary after the report's first line, and change no other" with scenarios {
  with_tool(() => {
    write_file("populated", samples.populated_json())
    write_file("washable", json.encode(samples.bottle_with([("glue", "wash-off glue")])))
    opening = """
      Water bottle, 1.5 L: 31.4 g

      Whole country, population 422500: on average 29.136 g recovered, 2.264 g discarded
        Grade A: 1 of 3 districts, population 250000
        Grade B: 1 of 3 districts, population 170000
        Grade C: 0 of 3 districts, population 0
        Grade F: 1 of 3 districts, population 2500

      Ñuñoa: grade A, 30.2 g recovered (96.17%), 1.2 g discarded
      """
    for options in ["", " --aim A"] {
      rest = run_command("rules washable{options}").stdout.lines()[3..].join("\n")
      expect run_command("populated washable{options}")
        == CommandResult { stdout: "{opening}\n{rest}\n" }
    }
  })
}

test "populations add the country to the JSON, and change nothing else in it" with scenarios {
  with_tool(() => {
    write_file("populated", samples.populated_json())
    plain = json.parse(run_command("rules bottle --json").stdout)
      .root()
      .entries()
      .map(member => (Text(member.name), member.value.json()))
    printed = json.parse(run_command("populated bottle --json").stdout)
      .root()
      .entries()
      .map(member => (Text(member.name), member.value.json()))
    country = `{"population":422500,"recovered_grams":1.302,"discarded_grams":30.098,"grades":[`
      + `{"grade":"A","districts":0,"population":0},{"grade":"B","districts":0,"population":0},`
      + `{"grade":"C","districts":0,"population":0},{"grade":"F","districts":3,"population":422500}]}`

    expect plain.map(member => member.0) == ["package", "grams", "districts", "substitutions"]
    expect printed == plain[..2] + [("country", country)] + plain[2..]
  })
}

test "an aim adds a plan to the end of the report" with scenarios {
  with_tool(() => {
    write_file("capped", samples.edited(samples.bottle_json, `"PP"`, `"aluminium"`))
    plan = """

      Plan to reach A:
        Changes, for a package of 31.4 g:
          Use PP for cap, instead of aluminium
          Use wash-off glue for glue, instead of hot melt
        Districts at A or better: 0 of 3 before, 1 of 3 after
        Raises:
          Ñuñoa from F to A (96.17%)
          Valdivia from F to B (89.17%)
        Still short:
          Valdivia
          Putre

      """
    expect run_command("rules capped --aim A")
      == CommandResult { stdout: run_command("rules capped").stdout + plan }

    limited = run_command("rules capped --aim A --max-changes 1")
    expect limited.exit_code == 0
      and limited.stdout.contains("No changes: no plan within the limit")
  })
}

test "the JSON has a plan just if there's an aim, with a design that can be assessed"
    with scenarios {
  with_tool(() => {
    design = samples.marked(samples.lined_bottle(), fixed: ["cap"], optional: ["liner"])
    write_file("lined", json.encode(design))
    expect json.parse(run_command("rules lined --json").stdout).root().get("plan") is none

    printed = json.parse(run_command("rules lined --json --aim A").stdout)
    plan = printed.at("plan")
    expect plan.entries().map(member => Text(member.name))
      == ["aim", "grams", "changes", "districts", "short", "design"]
    expect plan.at("changes").json() == `[{"leave_out":{"part":"liner"}}]`
    expect plan.at("districts").item(0).json()
      == `{"district":"Ñuñoa","from":"C","to":"A","recovered_grams":29.100}`
    expect plan.at("short").json() == `["Putre"]`
    expect Design.read(plan.at("design").json()).parts == design.parts[..2]

    write_file("planned", plan.at("design").json())
    expect run_command("rules planned").stdout.contains("\nÑuñoa: grade A, 29.1 g recovered")
  })
}

test "a wrong aim is a wrong command line, and a wrong flag is a mistake in a file" with scenarios {
  with_tool(() => {
    expect run_command("rules bottle --aim D")
      == CommandResult { exit_code: 2, stderr: "recyclability: aim: there's no grade \"D\"\n" }
    for limit in ["0", "5"] {
      expect run_command("rules bottle --aim A --max-changes {limit}") == CommandResult {
        exit_code: 2,
        stderr: "recyclability: max changes: must be from 1 to 4\n",
      }
    }

    expect run_command("rules bottle --aim A --max-changes 1.5").exit_code == 2
    for limit in ["2", "3"] {
      alone = run_command("rules bottle --max-changes {limit}")
      expect alone.exit_code == 2 and alone.stderr.contains("--max-changes needs --aim")
    }

    expect run_command("rules bottle --aim F --max-changes 4").exit_code == 0
    write_file("odd", samples.edited(samples.bottle_json, "2.2", `2.2, "optional": "yes"`))
    expect run_command("rules odd").exit_code == 1
    expect run_command("rules odd --aim A").exit_code == 1
  })
}

test "the help names each operand and option" with scenarios {
  with_tool(() => {
    help = run_command("--help")
    expect help.exit_code == 0
    for name in ["RULES", "DESIGN", "--json", "--aim GRADE", "--max-changes N"] {
      expect help.stdout.contains(name)
    }
  })
}

test "a mistake in a file names the file" with scenarios {
  with_tool(() => {
    write_file("odd", samples.edited(samples.bottle_json, `"PP"`, `"PLA"`))
    expect run_command("rules odd") == CommandResult {
      exit_code: 1,
      stderr: "recyclability: odd: part \"cap\": there's no material \"PLA\"\n",
    }

    expect run_command("bottle rules").stderr.starts_with("recyclability: bottle: ")
    expect run_command("rules x")
      == CommandResult { exit_code: 2, stderr: "recyclability: \"x\": no such file or folder\n" }
    expect run_command("rules").exit_code == 2
  })
}

test "rules that name a grade that isn't on their scale are refused" with scenarios {
  with_tool(() => {
    write_file("odd", samples.rules_json_allowing("D"))
    expect run_command("odd bottle") == CommandResult {
      exit_code: 1,
      stderr: "recyclability: odd: best_grade_if_spoiling: there's no grade \"D\"\n",
    }
  })
}

test "a population that's missing or wrong is a mistake in the rules" with scenarios {
  with_tool(() => {
    write_file("odd", samples.populated_json(putre: none))
    expect run_command("odd bottle") == CommandResult {
      exit_code: 1,
      stderr: `recyclability: odd: district "Putre": `
        + "needs a population, since another district has one\n",
    }

    for population in ["0", "-1", "2.5", "100000001"] {
      write_file("odd", samples.populated_json(putre: population))
      refused = run_command("odd bottle")
      expect refused.exit_code == 1
        and refused.stdout == ""
        and refused.stderr.contains("population")
    }
  })
}

test "a population has to be written in plain digits" with scenarios {
  with_tool(() => {
    for population in ["2500.0", "1e8"] {
      write_file("odd", samples.populated_json(putre: population))
      refused = run_command("odd bottle")
      expect refused.exit_code == 1 and refused.stdout == ""
      expect refused.stderr.contains("districts[2].population")
    }
  })
}

test "a sleeve that covers a bottle has to be attached to it" with scenarios {
  with_tool(() => {
    var design = samples.sleeved_bottle()
    design.attachments.retain(attachment => attachment.part != "sleeve")
    write_file("loose", json.encode(design))
    expect run_command("rules loose") == CommandResult {
      exit_code: 1,
      stderr: `recyclability: loose: part "sleeve": covers part "bottle", but isn't joined to it. `
        + "Attach them, or leave out \"covers\"\n",
    }

    design.parts[2].covers = none
    write_file("loose", json.encode(design))
    expect run_command("rules loose").stdout.contains("\nÑuñoa: grade B, 20.5 g recovered")
  })
}

test "a name can't forge a line of the report" with scenarios {
  with_tool(() => {
    write_file("sly", samples.edited(samples.bottle_json, "1.5 L", `\nPutre: grade A`))
    expect not run_command("rules sly").stdout.contains("\nPutre: grade A")
  })
}

test "damaged input is graded or refused, and never crashes" (
  in_rules: Bool,
  position: u16,
  new_byte: u8?,
) {
  var tables = copy samples.rules_json.bytes, bottle = copy samples.bottle_json.bytes
  edit damaged = if in_rules { tables } else { bottle }
  index = Int(position) % damaged.size
  if new_byte is some(byte) { damaged[index] = byte } else { damaged.truncate(index) }
  rules = Rules.read(tables) catch _ { return }
  aim = each(none, Aim { grade: "A" })
  _ = report.text(rules, recyclability.assess(rules, Design.read(bottle), aim)) catch Invalid(_) {
    ""
  }
}

test "a reader that goes away ends the tool with 141" with scenarios {
  with_tool(() => {
    process = start_command("rules bottle")
    process.close_output()
    expect process.wait_for_exit(1m) == 141
  })
}
