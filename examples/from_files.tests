import server/scenarios { CommandResult, read_file, run_command, write_file }

const readme: [u8] = embed "../README.md"
const example: [u8] = embed "from_files.stet"
const huipil: [u8] = embed "huipil-layout.json"
const her_speeds: [u8] = embed "weaver.json"
const its_terms: [u8] = embed "collective.json"

fn with_examples(scene: fn()) {
  files: [(Str, [u8])] = [
    ("huipil-layout.json", huipil),
    ("weaver.json", her_speeds),
    ("collective.json", its_terms),
  ]
  scenarios.run(main, autostart: false, files: files, scene)
}

test "README.md shows this example, with the import that a caller writes" {
  source = example.utf8_lossy().replace("import fairprice", "import weavers/fairprice")
  shown = source.lines()[1..].map(line => if line.is_empty() { "" } else { "    {line}" })
  expect readme.contains(shown.join("\n"))
}

test "the example prices the huipil with a layout" with scenarios {
  with_examples(() => {
    expect run_command("") == CommandResult { stdout: "Her wage is 1655.78.\n" }
  })
}

test "a misspelled field in any of the files is refused by name" with scenarios {
  (file, field, misspelled) = each(
    ("huipil-layout.json", "bands", "bandas"),
    ("huipil-layout.json", "strands", "strand"),
    ("weaver.json", "timed_warp_cm", "timed_wrap_cm"),
    ("collective.json", "yarn_waste_percent", "yarn_waist_percent"),
  )

  with_examples(() => {
    original = read_file(file) else panic("the example has that file")
    write_file(file, original.replace(field, misspelled))
    outcome = run_command("")
    expect outcome.exit_code == 1 and outcome.stdout == ""
    expect outcome.stderr.contains("{misspelled} isn't allowed here")
  })
}
