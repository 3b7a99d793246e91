// phrasefile write PRODUCTS CLIPS --out FOLDER [--glossary FILE]
// phrasefile read FILE CLIPS
import cli
import io
import system
import ./announce { MissingClips }
import ./glossary
import ./inventory
import ./legacy { Legacy, Refused }
import ./outputs { Outputs }
import ./phrase_file { TooLarge }
import ./products
import ./reports
import ./sheet { Mistake }

// Writes and reads the product file of a talking shopping scanner.
data Options { command: Command }

type Command =
  | write(products: cli.File, clips: cli.File, Write)  // compose the product file and its reports
  | read(file: cli.File, clips: cli.File)              // print what a product file will say

data Write {
  out: cli.File,        // the folder to save in
  glossary: cli.File?,  // the shop's own wordings
}

Options is cli.Cli { command as "COMMAND" }
Write is cli.Cli { out as "--out FOLDER", glossary as "--glossary FILE" }

const product_file_name = "products.tsp"
const same_sound_name = "same-sound.txt"
const to_record_name = "to-record.csv"
const comparison_name = "comparison.txt"

// The ways that a run can fail, with the lines to tell the user.
type Failure = bad_input(List<Text>) | not_saved(Text)

fn bad_lines(path: Path, mistakes: [Mistake]) -> Failure {
  :bad_input(mistakes.map(mistake => "{path}:{mistake.line}: {mistake.message}"))
}

fn read_sheet<T: Owned>(path: Path, parse: fn(Str) -> T fails Mistake) -> T {
  text = io.read_text(path) catch e { fail Failure.bad_input(["{e.unquoted()}"]) }
  parse(text) catch mistake { fail bad_lines(path, [mistake]) }
}

fn same_sound_path(folder: Path) -> Path { "{folder}/{same_sound_name}" }
fn product_file_path(folder: Path) -> Path { "{folder}/{product_file_name}" }

spec fn has_saved(file: Path, contents: [u8]) -> Bool {
  any io.save(path, saved, _) returned _ { path == file and saved == contents }
}

fn save_reports(folder: Path, made: Outputs) {
  io.save(same_sound_path(folder), made.same_sound)
  io.save("{folder}/{to_record_name}", made.to_record)
  io.save("{folder}/{comparison_name}", made.comparison)
}

fn save_product_file(folder: Path, made: Outputs) { io.save(product_file_path(folder), made.file) }

fn save(folder: Path, made: Outputs) {
  // However the run ends, there's never a new product file that hasn't been reported on.
  claim before save_product_file(_, _) { save_reports returned _ }
  claim before save_product_file(_, _) { has_saved(same_sound_path(folder), made.same_sound) }
  claim if succeeds { has_saved(product_file_path(folder), made.file) }

  io.make_folders(folder)
  _lock = io.lock("{folder}/")
  save_reports(folder, made)
  save_product_file(folder, made)
}

fn refuse_to_overwrite(input: Path, folder: Path) {
  for name in [product_file_name, same_sound_name, to_record_name, comparison_name] {
    if io.is_same_file(input, "{folder}/{name}") {
      fail Failure.bad_input(["{input}: saving {name} would overwrite this file"])
    }
  }
}

fn write(list_path: Path, clips_path: Path, glossary_path: Path?, folder: Path) -> u8 {
  // What's saved was made from the list that was read, and the exit code says if it has a clash.
  claim if succeeds {
    any outputs.make(all, _) returned made {
      read_sheet<List<products.Product>>(list_path, _) returned all
        and save(folder, made) returned _
        and result == if made.clash_count > 0 { 1 } else { 0 }
        and (result == 0 or complain called)
    }
  }

  wordings = glossary_path.map(path => read_sheet(path, glossary.parse))
  all = read_sheet(list_path, text => products.parse(text, wordings))
  clips = read_sheet(clips_path, inventory.parse)
  made = outputs.make(all, clips) catch e {
    fail match e {
      MissingClips(missing) => bad_lines(list_path, missing.mistakes)
      TooLarge(_) => Failure.bad_input(["{list_path}: too much for one product file"])
      Refused(refused) => Failure.not_saved("the older code failed: {refused.reason}")
    }
  }

  {
    refuse_to_overwrite(list_path, folder)
    refuse_to_overwrite(clips_path, folder)
    if glossary_path is some(path) { refuse_to_overwrite(path, folder) }
    save(folder, made)
  } catch io.Error(e) {
    fail Failure.not_saved("{e.unquoted()}")
  }

  Console.print(made.summary)
  if wordings is some(given) { Console.print(reports.glossary_use(all, given)) }
  if made.clash_count == 0 { return 0 }
  complain(
    "{made.clash_count} products sound the same as a different one: see {folder}/{same_sound_name}"
  )
  1
}

fn print_transcripts(path: Path, clips_path: Path) -> u8 {
  file = io.read(path) catch e { fail Failure.bad_input(["{e.unquoted()}"]) }
  clips = read_sheet(clips_path, inventory.parse)
  transcripts = Legacy.read_file(file, clips.clips) catch e {
    fail Failure.bad_input(["{path}: {e.reason}"])
  }

  for each in transcripts {
    Console.print("{products.show_barcode(each.barcode)} {each.text}")
  }

  0
}

fn run(command: Command) -> u8 {
  match command {
    :write(list, clips, options) =>
      write(list.path(), clips.path(), options.glossary?.path(), options.out.path())
    :read(file, clips) => print_transcripts(file.path(), clips.path())
  }
}

fn complain(message: Str) { Log.line("phrasefile: {system.unquoted_line(message)}") }

fn main() -> u8 {
  // The exit code of `write` gets out, and there's no other way to save a file.
  claim every write(_, _, _, _) returned code { result == code }
  claim if write failed _ { result >= 2 }
  claim never uses files except [files.read, save]

  options = cli.read<Options>("phrasefile") catch e { return cli.report(e) }
  run(options.command) catch failure {
    match failure {
      :bad_input(messages) => {
        for message in messages { complain(message) }
        2
      }
      :not_saved(message) => {
        complain(message)
        3
      }
    }
  }
}
