// These tests run the real main on a simulated machine.
import server/scenarios { CommandResult, run_command }
import ./samples { small_text }

const small_report: Str = embed "../test/small.out"

fn with_tool(scene: fn()) {
  scenarios.run(main, autostart: false, files: [("small.json", small_text)], scene)
}

fn run_edited(before: Str, after: Str) -> CommandResult {
  run_command("", input: small_text.replace(before, after))
}

test "a floor that limits a rack gets the whole report, and exits with 1" with scenarios {
  with_tool(() => {
    expect run_command("small.json") == CommandResult { exit_code: 1, stdout: small_report }
  })
}

test "the map can be drawn at another size" with scenarios {
  with_tool(() => {
    expect run_command("small.json --map-size 10").stdout.contains("\n+-----+-----+ y = 2500\n")
  })
}

test "a floor that carries what's asked exits with 0" with scenarios {
  with_tool(() => {
    run = run_edited(`"levels": 8`, `"levels": 1`)
    expect run.exit_code == 0 and run.stdout.contains("\nPASS: ")
  })
}

test "a floor that can't carry the forklift is given no levels" with scenarios {
  with_tool(() => {
    run = run_edited(`"load_kn": 20`, `"load_kn": 200`)
    expect run.exit_code == 1 and run.stdout.contains("\nFAIL: ")
    expect run.stdout.contains("None, for any rack.") and run.stdout.contains("all racks empty")
  })
}

test "a rack that's already too heavy doesn't pass, though it has all that's asked" with scenarios {
  with_tool(() => {
    run = run_edited(`"levels": 8`, `"levels": 8, "existing_levels": 8`)
    expect run.exit_code == 1
    expect run.stdout.ends_with("\nFAIL: the floor is overloaded at the racks' existing levels.\n")
  })
}

test "existing levels of 0 give the same report as leaving them out" with scenarios {
  with_tool(() => {
    expect run_edited(`"levels":`, `"existing_levels": 0, "levels":`)
      == CommandResult { exit_code: 1, stdout: small_report }
  })
}

test "a job that's refused prints only the reason, and exits with 2" with scenarios {
  with_tool(() => {
    straddles = "slabcheck: rack Long: the foot at (2070, 400) straddles the joint at x = 2000\n"
    expect run_edited("2600", "2070") == CommandResult { exit_code: 2, stderr: straddles }
    too_high = "slabcheck: \"limits.lift_mm\": must be 1 to 25\n"
    expect run_edited(`"racks":`, `"limits": {"lift_mm": 26}, "racks":`)
      == CommandResult { exit_code: 2, stderr: too_high }
    too_many = "slabcheck: \"racks[1]\": existing_levels can't be more than levels\n"
    expect run_edited(`"levels": 2`, `"levels": 3, "existing_levels": 4`)
      == CommandResult { exit_code: 2, stderr: too_many }
    no_joint = "slabcheck: joints.transfer names x = 3300, which isn't a joint\n"
    expect run_edited("[2000]", `[2000], "transfer": [{"x_mm": [3300], "percent": 25}]`)
      == CommandResult { exit_code: 2, stderr: no_joint }
    missing = "slabcheck: \"x\": no such file or folder\n"
    expect run_command("x") == CommandResult { exit_code: 2, stderr: missing }
  })
}

const own_factors: Str = embed "../test/reports/own_factors.json"

test "a joint under a plate's edge is refused, and so is an aisle 1 mm too narrow" with scenarios {
  (before, after, reason) = each(
    (
      `"joints": {}`,
      `"joints": {"x_mm": [2950]}`,
      "rack B: the foot at (2900, 1000) straddles the joint at x = 2950",
    ),
    ("[2000, 2200]", "[2000, 2199]", "the forklift doesn't fit in aisle Main"),
  )
  with_tool(() => {
    expect run_command("", input: own_factors.replace(before, after))
      == CommandResult { exit_code: 2, stderr: "slabcheck: {reason}\n" }
  })
}

// Random jobs found this one, in which a sliver of floor lifted so far that rounding unbalanced it.
const sliver: Str = embed "../test/sliver.json"

test "a panel that tips fails" with scenarios {
  with_tool(() => {
    run = run_command("", input: sliver)
    expect run.exit_code == 1 and run.stdout.contains("\npanel 2-1, tipping, forklift at (")
    expect not run.stdout.contains("inf")
  })
}

// Random jobs found this one. The foot covers the middle panel, and passes all its load on.
const passes_all: Str = embed "../test/passes_all.json"

test "a panel whose strips cancel a huge load is still solved" with scenarios {
  with_tool(() => {
    run = run_command("", input: passes_all)
    expect run.exit_code == 1 and run.stdout.contains("\nFAIL: ")
  })
}
