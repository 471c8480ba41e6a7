import ./samples { small_job, small_text }

fn refusal(text: Str) -> Text {
  _ = parse(text) catch e { return e.reason }
  "accepted"
}

fn refusal_after(before: Str, after: Str) -> Text { refusal(small_text.replace(before, after)) }

test "a job is read, with defaults for what it leaves out" {
  job = parse(small_text.replace(`, "step_mm": 1000`, ""))
  expect job.slab == Slab { size_mm: (4000, 2500), thickness_mm: 250, concrete_mpa: 32.0 }
  expect job.joints == Joints { x_mm: [2000], y_mm: [] }
  expect job.aisles[0].step_mm == 500
  expect job.factors == Factors { rack: 1.2, forklift: 1.6, concrete: 1.5 }
}

test refusal_after {
  `"thickness_mm": 250`, `"thickness_mm": 25` => `"slab.thickness_mm": must be 50 to 1000`
  `_per_m": 50`, `_per_m": 0.05`              => `"ground_mpa_per_m": must be 1 to 1000`
  `_per_m": 50`, `_per_m": "NaN"`             => `"ground_mpa_per_m": must be 1 to 1000`
  `"levels": 8`, `"levels": 7.5`              => `"racks[0].levels": must be a whole number`
  `"load_kn": 5`, `"load_kn": -5`             => `"forklift[1].load_kn": must be 0 to 1000`
  `[1400, 1600]`, `[1600, 1400]`              => `"aisles[0]": x_mm and y_mm must each go from low to high`
  `[3400]`, `[]`                              => `"racks[1].feet[0]": needs at least one x and one y`
  `"Main"`, `"a\nb"`                          => `"aisles[0].name": can't be blank or hold control characters`
  `"Short"`, `"Long"`                         => "more than one rack is named Long"
}

test "nothing that would be checked can be left empty" {
  job = small_job()
  expect refusal(json.encode(Job { ..job, racks: [] })) == "there must be at least one rack"
  expect refusal(json.encode(Job { ..job, aisles: [] })) == "there must be at least one aisle"
  expect refusal(json.encode(Job { ..job, forklift: [] })) == "the forklift has no wheels"
  footless = Rack { name: "R", levels: 1, feet: [] }
  expect refusal(json.encode(Job { ..job, racks: [footless] })) == "rack R has no feet"
}

expect refusal_after(`"step_mm"`, `"step"`).ends_with("Did you mean step_mm?")
expect refusal_after(`"racks":`, `"racks"`).contains("line 5")
