// Reads the command line and the files, and writes the results.

import cli
import csv
import io
import ./cutoff { Count, default_shortest }
import ./layouts { Layout, Layouts }
import ./lists { Lists }
import ./matching
import ./output
import ./sheet { BadInput, Sheet }
import ./spelling { Spelling }
import ./unmatched { Tally }

// Splits card purchase descriptions into intermediary, merchant, branch and town, and matches them
// to partners. Every file is CSV with a header row.
data Options {
  records: cli.File,
  prefixes: cli.File,  // intermediaries' prefixes, in a column called prefix
  places: cli.File,  // towns, in a column called town, with an optional region
  partners: cli.File,  // partners, in columns id, name and optionally outlets, a row per alias
  others: cli.File?,  // merchants that aren't partners, in the same form
  layouts: cli.File?,  // each source's layout, in columns source, kind and size
  column: Text = "description",  // the records' column to split
  source_column: Text?,  // the records' column for --layouts, if it isn't called source
  shortest: Count = default_shortest,  // the fewest letters in a shortened name or town
  width: Count?,  // the field's size in characters, if descriptions are cut off only when it's full
  out: cli.File?,  // write the labeled records here, and not to standard output
  unmatched: cli.File?,  // write the groups of unmatched records here, most useful first
} where source_column is none or layouts is not none, "--source-column needs --layouts"

Options is cli.Cli {
  records as "RECORDS", column as "--column NAME", source_column as "--source-column NAME"
}

fn main() -> u8 {
  options = cli.read<Options>("split-descriptors") catch e { return cli.report(e) }
  run(options) catch e {
    return match e {
      BadInput(problem) => report(1, problem.message)
      Overwrite(overwrite) => report(2, overwrite.message)
      io.Error(cause) => report(3, "can't write the output: {cause}")
    }
  }

  0
}

fn report(exit_code: u8, message: LogLine) -> u8 {
  io.report(exit_code, "split-descriptors: {message}")
}

table Overwrite | message: LogLine {
  input         | "an output would overwrite an input"
  labeled       | "--unmatched would overwrite the labeled records"
}

fn run(options: Options) {
  lists = Lists.read(
    options.prefixes.path(),
    options.places.path(),
    options.partners.path(),
    options.others?.path(),
  )

  layouts = if options.layouts is some(file) { Layouts.read(file.path()) } else { Layouts() }
  var records = Sheet.open(options.records.path())
  labeled = options.out?.path() else redirected_output()
  groups = options.unmatched?.path()
  if is_an_input(labeled, options) or is_an_input(groups, options) { fail Overwrite.input }

  // Saving can part two names of one file, and a new file can't be compared until it's saved.
  was_shared = is_same_file(labeled, groups)
  tally = write_labeled(edit records, lists, layouts, options)
  if groups is some(path) {
    if was_shared or is_same_file(labeled, groups) { fail Overwrite.labeled }
    io.save_or_print(path, add => add(unmatched.report(tally.ranked())))
  }
}

// Returns a name for standard output if that's a file. A terminal or a pipe can safely be shared.
fn redirected_output() -> Path? {
  path: Path = "/dev/stdout"
  if io.stat(path)?.kind is :file { path } else { none }
}

fn is_an_input(file: Path?, options: Options) -> Bool {
  inputs: [cli.File?] = [
    options.records,
    options.prefixes,
    options.places,
    options.partners,
    options.others,
    options.layouts,
  ]
  inputs.any(input => is_same_file(file, input?.path()))
}

fn is_same_file(first: Path?, second: Path?) -> Bool {
  first is some(a) and second is some(b) and io.is_same_file(a, b)
}

// Returns the unmatched records, which are only counted if --unmatched asks for them.
fn write_labeled(edit records: Sheet, lists: Lists, layouts: Layouts, options: Options) -> Tally {
  // --shortest is obeyed, and so is --width if there are no layouts.
  claim before matching.label(_, used, _, shortest) {
    shortest == options.shortest and if layouts.is_empty() { used == :unstated(options.width) }
  }

  // A record is labeled and grouped by just the part that its layout says to judge.
  claim before matching.label(part, used, _, _) {
    last Layout.judged_part(used, _, _) returned judged_text and part.text == judged_text
  }

  claim before Tally.add(_, part, _, _, _, _) {
    last Layout.judged_part(_, _, _) returned judged_text and part.text == judged_text
  }

  column = records.column(options.column)
  source_column: Size? = if layouts.names_a_source() {
    records.column(options.source_column else "source")
  } else {
    none
  }

  added_columns = output.added_columns()
  for name in added_columns {
    if records.find_column(name) is not none {
      fail records.problem("there's already a column called {name}")
    }
  }

  var tally = Tally()
  io.save_or_print(options.out?.path(), add => {
    var writer = csv.Writer.for_programs(',', line_ending: :lf)
    writer.write_row(records.header() + added_columns)
    add(writer.take_text())
    while records.next() {
      record = records.row()
      text = record[column]
      source = if source_column is some(at) { record[at][..] } else { "" }
      layout = layouts.find(source) else Layout.unstated(options.width)
      description = Spelling(text)
      judged_text = layout.judged_part(description, lists)
      shorter: Spelling? = if judged_text.size < text.size { Spelling(judged_text) } else { none }
      judged = shorter else description
      label = matching.label(judged, layout, lists, options.shortest)

      // The label's cuts count letters from the start, so any that weren't judged join the town.
      writer.write_row(output.labeled_row(record, description, label))
      add(writer.take_text())
      if options.unmatched is not none {
        tally.add(judged, label, lists, layout.cutoff(judged, options.shortest), example: text)
      }
    }
  })

  tally
}
