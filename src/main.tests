// Helpers for the tests in command/, which run the real main, and the real C code, on a simulated
// machine.
import server/scenarios { CommandResult, run_command, write_file }
import ./samples { clip_sheet, glossary_header, list_header }

// The machine starts with the inventory `clips`, and the product lists `soup` and `tea`.
pub fn with_tool(scene: fn()) {
  clips =
    clip_sheet("acme, soup, tomato, one, point, five, liters, allergy warning, contains, milk")
  scenarios.run(
    main,
    autostart: false,
    files: [
      ("clips", clips),
      ("soup", "{list_header}12,Acme,Tomato soup,1.5 l,Contains milk\n"),
      ("tea", "{list_header}7,,Tea,,\n"),
    ],
    scene,
  )
}

// How `write` ended, and each line that `read` then prints.
pub data Outcome { result: CommandResult, heard: List<Text> }

// Writes a list to the folder o, with clips of the letters and of some phrases, and reads it back.
pub fn write_and_read(rows: [Text], phrases: Str, entries: [Text] = []) -> Outcome {
  var command = "write list clips --out o"
  write_file("list", list_header + rows.join("\n"))
  write_file("clips", clip_sheet(phrases))
  if not entries.is_empty() {
    write_file("glossary.csv", glossary_header + entries.join("\n"))
    command.add(" --glossary glossary.csv")
  }

  result = run_command(command)
  read_back = run_command("read o/products.tsp clips")
  expect (read_back.exit_code == 0) == (result.exit_code is 0 | 1)
  Outcome { result, heard: read_back.stdout.lines().map(line => "{line}") }
}

// What `write` prints once it has saved its files in the folder o.
pub fn summary(
  product_count: Int,
  changed: Int,
  old_warnings_missed: Int = 0,
  old_alike: Int = 0,
  new_alike: Int = 0,
  to_record: Int = 0,
  entries_used: Str? = none,
) -> CommandResult {
  var stdout = """
    Products: {product_count}, of which {changed} changed
    Warnings not said word for word: old {old_warnings_missed}, new 0
    Products that sound like a different one: old {old_alike}, new {new_alike}
    Words worth recording: {to_record}

    """
  if entries_used is some(used) { stdout.add("Glossary entries used: {used}\n") }
  if new_alike == 0 { return CommandResult { stdout } }
  complaint = "{new_alike} products sound the same as a different one: see o/same-sound.txt"
  CommandResult { exit_code: 1, stdout, stderr: "phrasefile: {complaint}\n" }
}

pub fn refused(message: Str) -> CommandResult {
  CommandResult { exit_code: 2, stderr: "phrasefile: {message}\n" }
}
