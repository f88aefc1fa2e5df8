// These tests run the real main on a simulated machine.
import server/scenarios { CommandResult, check_all_or_nothing, read_file, run_command, write_file }

const command = "in --prefixes prefixes --places places --partners partners --others others"

const added_header = "split_status,split_partner,split_before_intermediary,split_intermediary,"
  + "split_before_merchant,split_merchant,split_before_branch,split_branch,split_before_town,"
  + "split_town,split_ending"

const records = """
  id,Description
  1,SQ *BLUE BOTTLE #12 YORK
  2,"BLUE BOTTLONDON, "
  3,BLUE BOT
  4,BLUE BOTANY
  5,SQ *
  6,=JOES
  """

const labeled = """
  id,Description,{added_header}
  1,SQ *BLUE BOTTLE #12 YORK,partner,p1,,SQ, *,BLUE BOTTLE, #,12, ,YORK,
  2,"BLUE BOTTLONDON, ",partner_shortened,p1,,,,BLUE BOTT,,,,LONDON,", "
  3,BLUE BOT,ambiguous,,,,,BLUE BOT,,,,,
  4,BLUE BOTANY,not_partner,,,,,BLUE BOTANY,,,,,
  5,SQ *,no_merchant,,,SQ,,,,,,, *
  6,=JOES,unknown,,,,=,JOES,,,,,

  """

fn with_tool(scene: fn()) {
  files: [(Str, [u8])] = [
    ("in", records),
    ("prefixes", "prefix\nSQ *\n"),
    ("places", "town\nYork\nLondon\n"),
    ("partners", "id,name\np1,Blue Bottle\n"),
    ("others", "id,name\nm1,Blue Botany\n"),
    ("out", "old\n"),
  ]

  scenarios.run(main, autostart: false, files: files, scene)
}

fn refusal(exit_code: u8, message: Str) -> CommandResult {
  CommandResult { exit_code, stderr: "split-descriptors: {message}\n" }
}

test "each record is printed with its status and its pieces" with scenarios {
  with_tool(() => {
    expect run_command(command) == CommandResult { stdout: labeled }
    expect run_command("{command} --out out") == CommandResult {}
    expect read_file("out") == labeled
  })
}

test "--column, --shortest and --width are obeyed" with scenarios {
  with_tool(() => {
    write_file("in", "text\nBLUE BOTT\n")
    expect run_command("{command} --column text --shortest 9").stdout
      == "text,{added_header}\nBLUE BOTT,unknown,,,,,BLUE BOTT,,,,,\n"
    expect run_command("{command} --column text --width 22").stdout.contains(",unknown,")
    expect run_command("{command} --column text --width 9").stdout.contains(",partner_shortened,")
    expect run_command("{command} --column text --shortest 0").exit_code == 2
  })
}

test "input that can't be used is refused, and the old output is kept" with scenarios {
  with_tool(() => {
    expect run_command("{command} --column text") == refusal(1, "in: there's no column called text")
    expect run_command("in --prefixes prefixes --places none --partners partners")
      == refusal(1, "none: no such file or folder")

    write_file("in", labeled)
    expect run_command(command) == refusal(1, "in: there's already a column called split_status")

    write_file("in", "description\nJOES\nA,B\n")
    result = run_command("{command} --out out")
    expect result.exit_code == 1 and result.stderr.starts_with("split-descriptors: in: line 3: ")
    expect read_file("out") == "old\n"
  })
}

test "an input is never overwritten" with scenarios {
  with_tool(() => {
    input = each("in", "prefixes", "places", "./partners", "others")
    expect run_command("{command} {each("--out", "--unmatched")} {input}")
      == refusal(2, "an output would overwrite an input")
  })
}

test "--unmatched writes the groups" with scenarios {
  with_tool(() => {
    expect run_command("{command} --unmatched groups") == CommandResult { stdout: labeled }
    expect read_file("groups") == """
      \u{feff}records,status,name,shortened_forms,candidates,example
      "1","ambiguous","BLUE BOT","","m1; p1","BLUE BOT"
      "1","unknown","JOES","","","'=JOES"
      1,not_partner,BLUE BOTANY,,m1,BLUE BOTANY
      1,no_merchant,,,,SQ *

      """
  })
}

test "the groups never replace the labeled records" with scenarios {
  with_tool(() => {
    expect run_command("{command} --out new --unmatched ./new")
      == refusal(2, "--unmatched would overwrite --out")
    expect read_file("new") == labeled
  })
}

test "an output that can't be written is reported" with scenarios {
  with_tool(() => {
    expect run_command("{command} --out none/out").exit_code == 3
  })
}

test "whatever fails, the output is the old file or the new one" with scenarios {
  with_tool(() => check_all_or_nothing("{command} --out out"))
}
