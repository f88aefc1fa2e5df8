// These tests run the real main on a simulated machine.
import csv
import server/scenarios { CommandResult, check_all_or_nothing, read_file, run_command, write_file }

const command = "in --prefixes prefixes --places places --partners partners --others others"

const added_header = "split_status,split_partner,split_before_intermediary,split_intermediary,"
  + "split_before_merchant,split_merchant,split_before_branch,split_branch,split_before_town,"
  + "split_town,split_ending"

const records = """
  id,Description
  1,SQ *BLUE BOTTLE #12 YORK
  2,"BLUE BOTTLONDON, "
  3,BLUE BOT
  4,BLUE BOTANY
  5,SQ *
  6,=JOES
  """

const labeled = """
  id,Description,{added_header}
  1,SQ *BLUE BOTTLE #12 YORK,partner,p1,,SQ, *,BLUE BOTTLE, #,12, ,YORK,
  2,"BLUE BOTTLONDON, ",partner_shortened,p1,,,,BLUE BOTT,,,,LONDON,", "
  3,BLUE BOT,ambiguous,,,,,BLUE BOT,,,,,
  4,BLUE BOTANY,not_partner,,,,,BLUE BOTANY,,,,,
  5,SQ *,no_merchant,,,SQ,,,,,,, *
  6,=JOES,unknown,,,,=,JOES,,,,,

  """

fn with_tool(scene: fn()) {
  files: [(Str, [u8])] = [
    ("in", records),
    ("prefixes", "prefix\nSQ *\n"),
    ("places", "town\nYork\nLondon\n"),
    ("partners", "id,name\np1,Blue Bottle\n"),
    ("others", "id,name\nm1,Blue Botany\n"),
    ("layouts", "source,kind,size\neast,codes,1\n"),
    ("out", "old\n"),
  ]

  scenarios.run(main, autostart: false, files: files, scene)
}

fn refusal(exit_code: u8, message: Str) -> CommandResult {
  CommandResult { exit_code, stderr: "split-descriptors: {message}\n" }
}

// The files for one run. `others` and `layouts` are left off the command line if they're none.
data Inputs {
  prefixes: Text = "prefix\nSQ *\nTST*",
  places: Text = "town,region\nSeattle,WA\nNew York,NY",
  partners: Text,
  others: Text? = none,
  layouts: Text? = none,          // the rows after the header
  columns: Text = "description",  // the records' header
}

// Writes the lists, and returns the options that name them.
fn Inputs.write(self) -> Text {
  lists: [(Str, Text?)] = [
    ("prefixes", @prefixes),
    ("places", @places),
    ("partners", @partners),
    ("others", @others),
    ("layouts", @layouts.map(rows => "source,kind,size\n{rows}")),
  ]

  var options = List<Text>()
  for (name, list) in lists {
    write_file(name, list else continue)
    options.push("--{name} {name}")
  }

  options.join(" ")
}

// Each row is a line of the output, which begins with the record's own cells. The `groups` are
// checked if they're given, with | between their cells.
fn expect_rows(inputs: Inputs, rows: [Str], options: Str = "", groups: [Text]? = none) {
  own_cells = inputs.columns.split(',').count()
  lines = rows.map(row => row.split(',').list()[..own_cells].join(","))
  unmatched_option = if groups is none { "" } else { "--unmatched groups" }
  with_tool(() => {
    write_file("in", "{inputs.columns}\n{lines.join("\n")}\n")
    expect run_command("in {inputs.write()} {options} {unmatched_option}")
      == CommandResult { stdout: "{inputs.columns},{added_header}\n{rows.join("\n")}\n" }
    if groups is some(expected) {
      expect table_in("groups")[1..].map(group => group.join("|")) == expected
    }
  })
}

fn table_in(file: Str) -> List<List<Text>> {
  csv.rows(read_file(file) else panic("it wasn't written"), ',')
}

fn with_partners(partners: [Str]) -> Inputs {
  Inputs {
    prefixes: "prefix\nSQ *\nSP *\nCLOVER",
    places: "town,region\nSan Francisco,CA\nSalt Lake City,UT\nBoston,MA\nSeattle,WA",
    partners: "id,name\n{partners.join("\n")}",
  }
}

const assorted = Inputs {
  prefixes: "prefix\nSQ *\nPAYPAL *\nAMAZON PAY *",
  places: "town,region\nSeattle,WA\nNew York,NY\nOakland,CA\nZürich,\nWood,",
  partners: """
    id,name,outlets
    P1,Starbucks,
    P1,SBUX,
    P2,Blue Bottle Coffee,
    P3,PayPal,
    P4,Uber,
    P5,Café Müller,
    P6,Apple,
    P7,Google,
    P8,Century 21,
    P9,Amazon,yes
    """,
  others: "id,name\nM1,Blue Botany\nM2,Uber Eats",
}

const national_brands = Inputs {
  prefixes: "prefix\nSQ *\nPAYPAL *",
  places: "town,region\nSeattle,WA\nSan Francisco,CA\nSalt Lake City,UT\nNew York,NY\nOakland,CA",
  partners: """
    id,name
    P1,Target
    P2,American Eagle Outfitters
    P3,Starbucks
    P4,Uber
    P5,Whole Foods Market
    P6,Salt Lake City Parking
    P7,PayPal
    P8,Delta Air Lines
    """,
  others: "id,name\nM1,Uber Eats\nM2,Delta Air Lines Museum",
}

const look_alikes = Inputs {
  prefixes: "prefix\nSQ *\nPAYPAL *\nAMAZON PAY *\nSP *",
  partners: """
    id,name,outlets
    P1,Marriott,yes
    P2,Marriott Downtown Deli,
    P3,Uber,yes
    P4,Dollar Tree Studios,
    P5,Sweetgreen,yes
    P5,Sweetgreen Outpost,
    P6,Shell,yes
    P6,Shell Beach Road,
    P7,Amazon,yes
    P8,Spotify,yes
    P9,Acme,
    """,
  others: "id,name\nM1,Uber Eats\nM2,Dollar Tree\nM3,Shell Beach Cafe",
}

// ---- The labeled records ----

test "each record is printed with its status and its pieces" with scenarios {
  with_tool(() => {
    expect run_command(command) == CommandResult { stdout: labeled }
    expect run_command("{command} --out out") == CommandResult {}
    expect read_file("out") == labeled
  })
}

// A description that's known to get each status, whatever spaces and punctuation are around it.
table Sample        | text: Str                  | id: Str {
  partner           | "SQ *BLUE BOTTLE #12 YORK" | "p1"
  partner_shortened | "BLUE BOTTLONDON"          | "p1"
  ambiguous         | "BLUE BOT"                 | ""
  unknown           | "JOES"                     | ""
  not_partner       | "BLUE BOTANY"              | ""
  no_merchant       | "SQ *"                     | ""
}

table Padding | text: Str {
  nothing     | ""
  space       | " "
  comma       | ","
  quote       | "\""
  line_break  | "\r\n"
  byte_order  | "\u{feff}"
}

type Record { sample: Sample, before: Padding, after: Padding, note: Text }
type Records = List<Record> where it.size <= 12

fn Record.cells(self) -> List<Text> { [@note, "{@before.text}{@sample.text}{@after.text}"] }

fn quoted(cell: Str) -> Text { "\"{cell.replace("\"", "\"\"")}\"" }

test "each record comes out once and unaltered, and is counted in its group" (rows: Records)
    with scenarios {
  with_tool(() => {
    lines = rows.map(row => row.cells().map(cell => quoted(cell)).join(","))
    write_file("in", "note,description\n{lines.join("\n")}")
    expect run_command("{command} --out out --unmatched groups") == CommandResult {}

    written = table_in("out")
    expect written.size == rows.size + 1
    for at, row in rows {
      cells = written[at + 1]
      expect cells[..4] == row.cells() + [row.sample.name, row.sample.id]
      expect cells[4..].join("") == row.cells()[1]
    }

    groups = table_in("groups")[1..]
    for sample in Sample.all {
      count = rows.count(row => row.sample == sample and sample.id == "")
      expect groups.filter(group => group[1] == sample.name).map(group => group[0]).join(" ")
        == if count == 0 { "" } else { "{count}" }
    }
  })
}

test "a spreadsheet's file is read, with its quotes, blank lines and accents" with scenarios {
  lines: [Str] = [
    "\u{feff}id,Description,note",
    `1,CAFE MULLER ZURICH,"a ""b"""`,
    "",
    `2,"Café Müller, Zürich.",`,
    "3,CAFE MUELLER,x",
    "4,,y",
  ]

  rows: [Str] = [
    `1,CAFE MULLER ZURICH,"a ""b""",partner,P5,,,,CAFE MULLER,,, ,ZURICH,`,
    `2,"Café Müller, Zürich.",,partner,P5,,,,Café Müller,,,", ",Zürich,.`,
    "3,CAFE MUELLER,x,unknown,,,,,CAFE MUELLER,,,,,",
    "4,,y,no_merchant,,,,,,,,,,",
  ]

  with_tool(() => {
    write_file("in", "{lines.join("\r\n")}\r\n")
    expect run_command("in {assorted.write()}")
      == CommandResult { stdout: "id,Description,note,{added_header}\n{rows.join("\n")}\n" }
  })
}

test "in a file of one column, an empty description that's quoted is a record" with scenarios {
  with_tool(() => {
    write_file("in", "description\n\"\"\n\n \n")
    expect run_command(command).stdout
      == "description,{added_header}\n,no_merchant,,,,,,,,,,\n ,no_merchant,,,,,,,,,, \n"
  })
}

// ---- Names and their rivals ----

test "a name matches in full, by an alias or shortened, unless another merchant fits"
    with scenarios {
  expect_rows(assorted, [
    "SBUX0042NEW YORK,partner,P1,,,,SBUX,,0042,,NEW YORK,",
    "SQ *BLUE BOTTLOAKLAND,partner_shortened,P2,,SQ, *,BLUE BOTTL,,,,OAKLAND,",
    "SQ *BLUE BOT OAKLAND,ambiguous,,,SQ, *,BLUE BOT,,, ,OAKLAND,",
    "PAYPAL *SQ *BLUE BOTANY,not_partner,,,PAYPAL *SQ, *,BLUE BOTANY,,,,,",
    "PAYPAL *PAYPAL,no_merchant,,,PAYPAL, *,PAYPAL,,,,,",
    "SQ STARBUCKS,unknown,,,,,SQ STARBUCKS,,,,,",
  ])
}

test "a cut-off town by itself earns no rewards" with scenarios {
  expect_rows(
    with_partners(["P1,San Francisco Soup", "P2,Salt Lake City Parking", "P3,Boston Market"]),
    [
      "SQ *SAN FRANC,unknown,,,SQ, *,SAN FRANC,,,,,",
      "SQ *     SALT LAKE CIT,unknown,,,SQ, *     ,SALT LAKE CIT,,,,,",
      "SAN FRANC,unknown,,,,,SAN FRANC,,,,,",
      "SQ *BOSTON M,unknown,,,SQ, *,BOSTON M,,,,,",
      "CLOVER SAN FRANC,unknown,,,CLOVER, ,SAN FRANC,,,,,",
    ],
  )
}

test "a name that begins like a town matches if it's more than the town, or is in full"
    with scenarios {
  expect_rows(with_partners(["P1,San Francisco Soup", "P2,Salt Lake", "P3,Boston Market"]), [
    "SQ *SAN FRANCISCO S,partner_shortened,P1,,SQ, *,SAN FRANCISCO S,,,,,",
    "SQ *SAN FRANC SEATTLE,partner_shortened,P1,,SQ, *,SAN FRANC,,, ,SEATTLE,",
    "SQ *BOSTON MAR,partner_shortened,P3,,SQ, *,BOSTON MAR,,,,,",
    "SQ *SALT LAKE,partner,P2,,SQ, *,SALT LAKE,,,,,",
  ])
}

test "a chain's name, or a name before a cut-off STORE, stops a shortened match" with scenarios {
  expect_rows(look_alikes, [
    "MARRIOTT DOWNTOWN SEATTLE,ambiguous,,,,,MARRIOTT DOWNTOWN,,, ,SEATTLE,",
    "MARRIOTT DOWNTO,ambiguous,,,,,MARRIOTT DOWNTO,,,,,",
    "UBER EAT,ambiguous,,,,,UBER EAT,,,,,",
    "PAYPAL *DOLLAR TREE ST,ambiguous,,,PAYPAL, *,DOLLAR TREE ST,,,,,",
    "DOLLAR TREE STU,partner_shortened,P4,,,,DOLLAR TREE STU,,,,,",
    "MARRIOTT DOWNTOWN DELI SEATTLE,partner,P2,,,,MARRIOTT DOWNTOWN DELI,,, ,SEATTLE,",
    "SWEETGREEN OUTP,partner_shortened,P5,,,,SWEETGREEN OUTP,,,,,",
    "MARRIOTT AIRPORT,partner,P1,,,,MARRIOTT, ,AIRPORT,,,",
  ])
}

test "a chain's name or a cut-off STORE stops a shortened match in a full name field"
    with scenarios {
  rows: [Str] = [
    "PAYPAL *DOLLAR TREE STSEATTLE WA,ambiguous,,,PAYPAL, *,DOLLAR TREE ST,,,,SEATTLE WA,",
    "SQ *DOLLAR TREE STUDIOSEATTLE WA,partner_shortened,P4,,SQ, *,DOLLAR TREE STUDIO,,,,SEATTLE WA,",
    "SQ *MARRIOTT DOWNTOWN SEATTLE WA,ambiguous,,,SQ, *,MARRIOTT DOWNTOWN,,, ,SEATTLE WA,",
    "MARRIOTT DOWNTOWN     SEATTLE WA,partner,P1,,,,MARRIOTT, ,DOWNTOWN,     ,SEATTLE WA,",
  ]

  expect_rows(Inputs { ..look_alikes, layouts: ",name,22" }, rows)
}

test "a town, a reference or a number may be taken off a stranger's name" with scenarios {
  expect_rows(assorted, [
    "APPLEWOOD,partner,P6,,,,APPLE,,,,WOOD,",
    "GOOGLE *1PASSWORD,partner,P7,,,,GOOGLE, *,1PASSWORD,,,",
    "CENTURY 16 SEATTLE,partner_shortened,P8,,,,CENTURY, ,16, ,SEATTLE,",
    "AMAZON PA SEATTLE,unknown,,,,,AMAZON PA,,, ,SEATTLE,",
    "AMAZON PASEATTLE,partner,P9,,,,AMAZON, ,PA,,SEATTLE,",
  ])
}

// ---- Prefixes ----

test "a partner's name may begin with a prefix that has no punctuation" with scenarios {
  expect_rows(with_partners(["P1,Clover Food Lab", "P2,Starbucks"]), [
    "CLOVER FOOD LAB BOSTON,partner,P1,,,,CLOVER FOOD LAB,,, ,BOSTON,",
    "SQ *CLOVER FOOD LAB #7 BOSTON MA,partner,P1,,SQ, *,CLOVER FOOD LAB, #,7, ,BOSTON MA,",
    "CLOVER FOOD LA,partner_shortened,P1,,,,CLOVER FOOD LA,,,,,",
    "CLOVER FOOD L,unknown,,,CLOVER, ,FOOD L,,,,,",
    "SQ *FOOD LAB BOSTON,unknown,,,SQ, *,FOOD LAB,,, ,BOSTON,",
    "CLOVER STARBUCKS BOSTON,partner,P2,,CLOVER, ,STARBUCKS,,, ,BOSTON,",
  ])
}

test "a prefix doesn't begin a name if it's alone, has its punctuation or meets a rival"
    with scenarios {
  expect_rows(with_partners(["P1,Clover Market", "P2,Market Basket", "P3,Clover", "P4,Spring"]), [
    "CLOVER MARKET,ambiguous,,,CLOVER, ,MARKET,,,,,",
    "CLOVER,no_merchant,,,CLOVER,,,,,,,",
    "SP *RING,unknown,,,SP, *,RING,,,,,",
  ])
}

// ---- Branches ----

test "a branch is a number, with a letter or a marker or neither, or a reference" with scenarios {
  expect_rows(assorted, [
    "STARBUCKS T-1234 SEATTLE,partner,P1,,,,STARBUCKS, ,T-1234, ,SEATTLE,",
    "STARBUCKS*2K3LM1 SEATTLE WA,partner,P1,,,,STARBUCKS,*,2K3LM1, ,SEATTLE WA,",
    "STARBUCKS NO.5,partner,P1,,,,STARBUCKS, ,NO.5,,,",
    "CAFE24 SEATTLE,unknown,,,,,CAFE24,,, ,SEATTLE,",
    "STARBUCKS *800 555 0199 CA 94103,partner,P1,,,,STARBUCKS, *,800 555 0199, ,CA 94103,",
    "STARBUCKS *12 34 HWY 101,partner,P1,,,,STARBUCKS, *,12, ,34 HWY 101,",
  ])
}

test "a later number doesn't hide a marked branch" with scenarios {
  expect_rows(with_partners(["P1,Starbucks", "P1,SBUX"]), [
    "STARBUCKS #123 HWY 101 SEATTLE,partner,P1,,,,STARBUCKS, #,123 HWY 101, ,SEATTLE,",
    "SBUX #12 SEATTLE WA 98101,partner,P1,,,,SBUX, #,12, ,SEATTLE WA 98101,",
    "STARBUCKS STORE 5 MAIN ST STE 200 SEATTLE WA,partner,P1,,,,STARBUCKS, ,STORE 5 MAIN ST STE 200, ,SEATTLE WA,",
    "JOES PIZZA #12 HWY 101 SEATTLE,unknown,,,,,JOES PIZZA, #,12 HWY 101, ,SEATTLE,",
  ])
}

test "a number in a longer name doesn't earn a shorter one a match" with scenarios {
  expect_rows(with_partners(["P1,China", "P2,China No 1 Buffet", "P3,Target"]), [
    "CHINA NO 1 BUFFET 00421 SEATTLE,partner,P2,,,,CHINA NO 1 BUFFET, ,00421, ,SEATTLE,",
    "CHINA NO 1 BUFF 00421 SEATTLE,ambiguous,,,,,CHINA, ,NO 1 BUFF 00421, ,SEATTLE,",
    "TARGET 360 ARCHERY #12 SEATTLE,unknown,,,,,TARGET 360 ARCHERY, #,12, ,SEATTLE,",
    "TARGET 360 ARCHERY 00421 SEATTLE,unknown,,,,,TARGET 360 ARCHERY, ,00421, ,SEATTLE,",
  ])
}

test "a phone number after a * is all one branch, as it is after a #" with scenarios {
  expect_rows(look_alikes, [
    "ACME *800-555-0199 CA 94103,partner,P9,,,,ACME, *,800-555-0199, ,CA 94103,",
    "ACME #800-555-0199 CA 94103,partner,P9,,,,ACME, #,800-555-0199, ,CA 94103,",
    "ACME *800-555-0199,partner,P9,,,,ACME, *,800-555-0199,,,",
  ])
}

// ---- Layouts ----

test "all that follows a name field is the town" with scenarios {
  rows: [Str] = [
    "TARGET                EMERYVILLE   CA,partner,P1,,,,TARGET,,,                ,EMERYVILLE   CA,",
    "AMERICAN EAGLE OUTFITTLITTLE NECK  NY,partner_shortened,P2,,,,AMERICAN EAGLE OUTFITT,,,,LITTLE NECK  NY,",
    "STARBUCKS #12 PIKE PL SALT LAKE CITUT,partner,P3,,,,STARBUCKS, #,12 PIKE PL, ,SALT LAKE CITUT,",
    "SQ *STARBUCKS         800-555-0199 WA  ,partner,P3,,SQ, *,STARBUCKS,,,         ,800-555-0199 WA,  ",
    "BANK OF NEW YORK      ALBANY       NY,unknown,,,,,BANK OF NEW YORK,,,      ,ALBANY       NY,",
    "TARGET 00421,partner,P1,,,,TARGET, ,00421,,,",
  ]

  expect_rows(Inputs { ..national_brands, layouts: ",name,22" }, rows)
}

test "a name field is judged by itself, at its own width" with scenarios {
  rows: [Str] = [
    "UBER                  EATS         CA,partner,P4,,,,UBER,,,                  ,EATS         CA,",
    "UBER EATS             SEATTLE      WA,not_partner,,,,,UBER EATS,,,             ,SEATTLE      WA,",
    "AMERICAN EAG          SEATTLE      WA,unknown,,,,,AMERICAN EAG,,,          ,SEATTLE      WA,",
    "DELTA AIR LINES 006123SEATTLE      WA,ambiguous,,,,,DELTA AIR LINES, ,006123,,SEATTLE      WA,",
    "PAYPAL *SALT LAKE CIT SEATTLE      WA,unknown,,,PAYPAL, *,SALT LAKE CIT,,, ,SEATTLE      WA,",
    "PAYPAL *              TARGET       US,no_merchant,,,PAYPAL,,,,, *              ,TARGET       US,",
  ]

  expect_rows(Inputs { ..national_brands, layouts: ",name,22" }, rows)
}

test "codes join the town, and what comes before them is judged" with scenarios {
  rows: [Str] = [
    "TARGET SEATTLE WA US,partner,P1,,,,TARGET,,, ,SEATTLE WA US,",
    "SQ *STARBUCKS SALT LAKE CIT UT USA,partner,P3,,SQ, *,STARBUCKS,,, ,SALT LAKE CIT UT USA,",
    "STARBUCKS 00421 SEATTLE WA 98101,partner,P3,,,,STARBUCKS, ,00421, ,SEATTLE WA 98101,",
    "AMERICAN EAGLE OUTFITTOAKLAND CA US,partner_shortened,P2,,,,AMERICAN EAGLE OUTFITT,,,,OAKLAND CA US,",
    "Target mn  us ,partner,P1,,,,Target,,, ,mn  us, ",
    "TARGET EMERYVILLE CA US,unknown,,,,,TARGET EMERYVILLE,,, ,CA US,",
    "SQ *SALT LAKE CIT UT US,unknown,,,SQ, *,SALT LAKE CIT,,, ,UT US,",
    "TARGET SEATTLE WA,partner,P1,,,,TARGET,,, ,SEATTLE WA,",
    "TARGET SEATTLE US,unknown,,,,,TARGET SEATTLE US,,,,,",
  ]

  expect_rows(Inputs { ..national_brands, layouts: ",codes,2" }, rows)
}

test "the last word of a prefix isn't a code" with scenarios {
  expect_rows(
    Inputs {
      prefixes: "prefix\nSQ *\nAMAZON PAY\nAPPLE PAY *",
      partners: "id,name\nP1,Amazon\nP2,Apple",
      layouts: ",codes,1",
    },
    [
      "AMAZON PAY,no_merchant,,,AMAZON PAY,,,,,,,",
      "SQ *AMAZON PAY,no_merchant,,,SQ *AMAZON PAY,,,,,,,",
      "APPLE PAY,no_merchant,,,,,APPLE PAY,,,,,",
      "AMAZON US,partner,P1,,,,AMAZON,,, ,US,",
      "AMAZON PAY US,no_merchant,,,AMAZON PAY,,,,, ,US,",
    ],
  )
}

test "a whole field that's full may end in a very short town" with scenarios {
  rows: [Str] = [
    "WHOLE FOODS MARKET SAN,partner,P5,,,,WHOLE FOODS MARKET,,, ,SAN,",
    "PAYPAL *STARBUCKS OAKL,partner,P3,,PAYPAL, *,STARBUCKS,,, ,OAKL,",
    "SQ *DELTA AIR LINES OA,ambiguous,,,SQ, *,DELTA AIR LINES,,, ,OA,",
    "WHOLE FOODS MARKET TUK,unknown,,,,,WHOLE FOODS MARKET TUK,,,,,",
    "AMERICAN EAGLE OUT SEA,unknown,,,,,AMERICAN EAGLE OUT SEA,,,,,",
    "TARGET SEA,unknown,,,,,TARGET SEA,,,,,",
  ]

  expect_rows(Inputs { ..national_brands, layouts: ",whole,22" }, rows)
}

test "each source has its own layout, or none" with scenarios {
  rows: [Str] = [
    "east,TARGET                   EMERYVILLE   US,partner,P1,,,,TARGET,,,                   ,EMERYVILLE   US,",
    " west ,TARGET SEATTLE US,partner,P1,,,,TARGET,,, ,SEATTLE US,",
    "WEST,TARGET SEATTLE US,unknown,,,,,TARGET SEATTLE US,,,,,",
    "west,AMERICAN EAG US,partner_shortened,P2,,,,AMERICAN EAG,,, ,US,",
    "north,AMERICAN EAG,unknown,,,,,AMERICAN EAG,,,,,",
    ",TARGET SEATTLE,partner,P1,,,,TARGET,,, ,SEATTLE,",
  ]

  layouts = "east,name,25\nwest,codes,1"
  inputs = Inputs { ..national_brands, layouts, columns: "acquirer,description" }
  expect_rows(inputs, rows, "--source-column acquirer --width 40")
}

test "the blank source's layout is for records that have no other" with scenarios {
  rows: [Str] = [
    "east,TARGET SEATTLE US,unknown,,,,,TARGET SEATTLE US,,,,,",
    "north,TARGET SEATTLE US,partner,P1,,,,TARGET,,, ,SEATTLE US,",
    ",TARGET SEATTLE US,partner,P1,,,,TARGET,,, ,SEATTLE US,",
  ]

  layouts = ",codes,1\neast,whole,22"
  expect_rows(Inputs { ..national_brands, layouts, columns: "source,description" }, rows)
}

test "a record with a layout ignores --width" with scenarios {
  rows: [Str] = [
    "west,AMERICAN EAG US,partner_shortened,P2,,,,AMERICAN EAG,,, ,US,",
    "west,AMERICAN EAGL,partner_shortened,P2,,,,AMERICAN EAGL,,,,,",
    "north,AMERICAN EAGL,unknown,,,,,AMERICAN EAGL,,,,,",
  ]

  inputs = Inputs { ..national_brands, layouts: "west,codes,1", columns: "source,description" }
  expect_rows(inputs, rows, "--width 40")
}

// ---- Outlets ----

// The files of others and of layouts may have no rows.
const some_chains = Inputs {
  partners: """
    id,name,outlets
    P1,Marriott,yes
    P2,Sweetgreen, YES\u{20}
    P2,SWTGRN,
    P3,Netflix,yes
    P4,Shell,no
    """,
  others: "id,name",
  layouts: "",
}

test "the words after a chain's name become the branch, or join it" with scenarios {
  expect_rows(some_chains, [
    "MARRIOTT DOWNTOWN SEATTLE WA,partner,P1,,,,MARRIOTT, ,DOWNTOWN, ,SEATTLE WA,",
    "TST* SWEETGREEN UNION SQUARE #12 NEW YORK,partner,P2,,TST,* ,SWEETGREEN, ,UNION SQUARE #12, ,NEW YORK,",
    "NETFLIX.COM,partner,P3,,,,NETFLIX,.,COM,,,",
    "MARRIOTT TUKWILA  ,partner,P1,,,,MARRIOTT, ,TUKWILA,,,  ",
    "MARRIOTT SEATTLE,partner,P1,,,,MARRIOTT,,, ,SEATTLE,",
  ])
}

test "only a chain's name takes further words, in full and as the piece's first words"
    with scenarios {
  expect_rows(some_chains, [
    "SHELL BEACH CAFE SEATTLE,unknown,,,,,SHELL BEACH CAFE,,, ,SEATTLE,",
    "SWTGRN SOHO NEW YORK,unknown,,,,,SWTGRN SOHO,,, ,NEW YORK,",
    "MARRIOTTSVILLE DELI,unknown,,,,,MARRIOTTSVILLE DELI,,,,,",
    "MARRIOTT'S DELI,unknown,,,,,MARRIOTT'S DELI,,,,,",
    "THE MARRIOTT GRILL,unknown,,,,,THE MARRIOTT GRILL,,,,,",
    "SWEETGR SOHO NEW YORK,unknown,,,,,SWEETGR SOHO,,, ,NEW YORK,",
  ])
}

test "the longest chain's name is taken, and other merchants stop it" with scenarios {
  expect_rows(
    Inputs {
      partners: "id,name,outlets\nP1,Uber,yes\nP2,Delta,yes\nP3,Hilton,yes",
      others: "id,name,outlets\nM1,Uber Eats,yes\nM2,Delta Dental,\nM3,Hilton,",
    },
    [
      "UBER *TRIP HELP.UBER.COM,partner,P1,,,,UBER, *,TRIP HELP.UBER.COM,,,",
      "UBER EATS ORDER SEATTLE,not_partner,,,,,UBER EATS, ,ORDER, ,SEATTLE,",
      "DELTA DENTAL PLAN SEATTLE,ambiguous,,,,,DELTA, ,DENTAL PLAN, ,SEATTLE,",
      "DELTA ONBOARD SEATTLE,partner,P2,,,,DELTA, ,ONBOARD, ,SEATTLE,",
      "HILTON AIRPORT SEATTLE,ambiguous,,,,,HILTON, ,AIRPORT, ,SEATTLE,",
    ],
  )
}

const two_chains = Inputs {
  partners: "id,name,outlets\nP1,Marriott,yes\nP2,Uber,yes",
  others: "id,name,outlets\nM1,Uber Eats,",
}

test "an outlet's name may be in a name field" with scenarios {
  rows: [Str] = [
    "MARRIOTT AIRPORT      TUKWILA      WA,partner,P1,,,,MARRIOTT, ,AIRPORT,      ,TUKWILA      WA,",
    "MARRIOTT MARQUIS TIMESNEW YORK     NY,partner,P1,,,,MARRIOTT, ,MARQUIS TIMES,,NEW YORK     NY,",
    "UBER TRIP             SEATTLE      WA,partner,P2,,,,UBER, ,TRIP,             ,SEATTLE      WA,",
    "UBER *TRIP HELP.UBER.CSEATTLE      WA,ambiguous,,,,,UBER, *,TRIP HELP.UBER.C,,SEATTLE      WA,",
  ]

  expect_rows(Inputs { ..two_chains, layouts: ",name,22" }, rows)
}

test "an outlet's name may come before codes" with scenarios {
  rows: [Str] = [
    "MARRIOTT DOWNTOWN SEATTLE WA US,partner,P1,,,,MARRIOTT, ,DOWNTOWN, ,SEATTLE WA US,",
    "MARRIOTT EMERYVILLE CA US,partner,P1,,,,MARRIOTT, ,EMERYVILLE, ,CA US,",
  ]

  expect_rows(Inputs { ..two_chains, layouts: ",codes,2" }, rows)
}

test "a chain's name doesn't take a listed look-alike's purchases" with scenarios {
  expect_rows(look_alikes, [
    "SHELL BEACH CAF PISMO,ambiguous,,,,,SHELL, ,BEACH CAF PISMO,,,",
    "SHELL BEACH CAFEPISMO BEACH,ambiguous,,,,,SHELL, ,BEACH CAFEPISMO BEACH,,,",
    "SQ *SHELL BEACH RD SEATTLE,ambiguous,,,SQ, *,SHELL, ,BEACH RD, ,SEATTLE,",
    "UBER E,ambiguous,,,,,UBER, ,E,,,",
    "SHELL BEACH ROAD SEATTLE,partner,P6,,,,SHELL BEACH ROAD,,, ,SEATTLE,",
    "SHELL BAY RD,partner,P6,,,,SHELL, ,BAY RD,,,",
    "UBER EXPRESS,partner,P3,,,,UBER, ,EXPRESS,,,",
    "SWEETGREEN OUT WEST,partner,P5,,,,SWEETGREEN, ,OUT WEST,,,",
  ])
}

test "in a field with room to spare, a look-alike has to be spelled whole" with scenarios {
  rows: [Str] = [
    "SHELL BEACH RD        SEATTLE WA,partner,P6,,,,SHELL, ,BEACH RD,        ,SEATTLE WA,",
    "UBER EATSORDER        SEATTLE WA,ambiguous,,,,,UBER, ,EATSORDER,        ,SEATTLE WA,",
  ]

  expect_rows(Inputs { ..look_alikes, layouts: ",name,22" }, rows)
}

test "a chain's name doesn't take an intermediary's purchases" with scenarios {
  expect_rows(look_alikes, [
    "AMAZON PA,unknown,,,,,AMAZON PA,,,,,",
    "SQ *AMAZON P,unknown,,,SQ, *,AMAZON P,,,,,",
    "AMAZON PAYJOES,unknown,,,,,AMAZON PAYJOES,,,,,",
    "AMAZON PAYLUXEMBOURG,unknown,,,,,AMAZON PAYLUXEMBOURG,,,,,",
    "AMAZON PAYMENTS SEATTLE,unknown,,,,,AMAZON PAYMENTS,,, ,SEATTLE,",
    "AMAZON PRIME,partner,P7,,,,AMAZON, ,PRIME,,,",
    "AMAZON PANTRY,partner,P7,,,,AMAZON, ,PANTRY,,,",
    "SPOTIFY PREMIUM,partner,P8,,,,SPOTIFY, ,PREMIUM,,,",
  ])
}

test "in a field with room to spare, a prefix has to be spelled whole" with scenarios {
  rows: [Str] = [
    "AMAZON PA             SEATTLE WA,partner,P7,,,,AMAZON, ,PA,             ,SEATTLE WA,",
    "PAYPAL *AMAZON PAYJO  SEATTLE WA,unknown,,,PAYPAL, *,AMAZON PAYJO,,,  ,SEATTLE WA,",
    "PAYPAL *SQ *AMAZON PA SEATTLE WA,unknown,,,PAYPAL *SQ, *,AMAZON PA,,, ,SEATTLE WA,",
  ]

  expect_rows(Inputs { ..look_alikes, layouts: ",name,22" }, rows)
}

// ---- Groups ----

test "--unmatched writes the groups" with scenarios {
  with_tool(() => {
    expect run_command("{command} --unmatched groups") == CommandResult { stdout: labeled }
    expect read_file("groups") == """
      \u{feff}records,status,name,shortened_forms,candidates,example
      "1","ambiguous","BLUE BOT","","m1; p1","BLUE BOT"
      "1","unknown","JOES","","","'=JOES"
      1,not_partner,BLUE BOTANY,,m1,BLUE BOTANY
      1,no_merchant,,,,SQ *

      """
  })
}

test "the groups can be read back as records, to see how each name would be labeled"
    with scenarios {
  purchases = """
    description
    UBER EATS
    UBER EATS SEATTLE
    UBER EATS OAKLAND
    UBER EATS NEW YORK
    BLUE BOT
    STARBUCKS
    JOES PIZZ
    SQ *JOES PIZZERIA #4 SEATTLE
    JOES PIZZERIA OAKLAND
    """

  groups = """
    records,status,name,shortened_forms,candidates,example,{added_header}
    3,unknown,JOES PIZZERIA,JOES PIZZ,,SQ *JOES PIZZERIA #4 SEATTLE,unknown,,,,,JOES PIZZERIA,,,,,
    1,ambiguous,BLUE BOT,,M1; P2,BLUE BOT,ambiguous,,,,,BLUE BOT,,,,,
    4,not_partner,UBER EATS,,M2,UBER EATS,not_partner,,,,,UBER EATS,,,,,

    """

  with_tool(() => {
    lists = assorted.write()
    write_file("in", purchases)
    expect run_command("in {lists} --out out --unmatched groups") == CommandResult {}
    expect run_command("groups {lists} --column name") == CommandResult { stdout: groups }
  })
}

test "one stray record doesn't rename a larger group" with scenarios {
  rows: [Str] = [
    "SUBWAY TILE CO,unknown,,,,,SUBWAY TILE CO,,,,,",
    "SUBWAY #12 SEATTLE,unknown,,,,,SUBWAY, #,12, ,SEATTLE,",
    "SUBWAY #7,unknown,,,,,SUBWAY, #,7,,,",
    "SUBWAY NEW YORK,unknown,,,,,SUBWAY,,, ,NEW YORK,",
    "JOES PIZZERIA,unknown,,,,,JOES PIZZERIA,,,,,",
    "JOES PIZZ,unknown,,,,,JOES PIZZ,,,,,",
  ]

  expect_rows(look_alikes, rows, groups: [
    "3|unknown|SUBWAY|||SUBWAY #12 SEATTLE",
    "2|unknown|JOES PIZZERIA|JOES PIZZ||JOES PIZZERIA",
    "1|unknown|SUBWAY TILE CO|||SUBWAY TILE CO",
  ])
}

test "groups span all sources, and each record's layout says if it was shortened" with scenarios {
  with_tool(() => {
    write_file("layouts", "source,kind,size\na,name,22\nb,name,25\nc,codes,1\n")
    write_file(
      "in",
      """
        source,description
        a,GREAT NORTHERN HARDWARCORK IE
        b,GREAT NORTHERN HARDWARE SYORK GB
        c,GREAT NORTHERN H YORK GB
        b,GREAT NORTHERN           YORK GB
        """,
    )
    expect run_command("{command} --layouts layouts --out out --unmatched groups --width 40")
      == CommandResult {}
    expect table_in("groups")[1..].map(group => group.join("|")) == [
      "3|unknown|GREAT NORTHERN HARDWARE S|GREAT NORTHERN HARDWAR; GREAT NORTHERN H||"
        + "GREAT NORTHERN HARDWARE SYORK GB",
      "1|unknown|GREAT NORTHERN|||GREAT NORTHERN           YORK GB",
    ]
  })
}

test "outlets that earn no rewards are grouped under the chain's name" with scenarios {
  with_tool(() => {
    write_file(
      "in",
      "description\nDELTA DENTAL PLAN\nALDI PIER\nALDI HILL #2 YORK\nDELTA ONBOARD\n",
    )
    write_file("partners", "id,name,outlets\np1,Delta,yes\n")
    write_file("others", "id,name,outlets\nm1,Delta Dental,\nm2,Aldi,yes\n")
    expect run_command("{command} --out out --unmatched groups") == CommandResult {}
    expect table_in("groups")[1..].map(group => group.join("|"))
      == ["1|ambiguous|DELTA||m1; p1|DELTA DENTAL PLAN", "2|not_partner|ALDI||m2|ALDI PIER"]
  })
}

// ---- Options, and input that's refused ----

test "--column, --shortest and --width are obeyed" with scenarios {
  with_tool(() => {
    write_file("in", "text\nBLUE BOTT\n")
    expect run_command("{command} --column text --shortest 9").stdout
      == "text,{added_header}\nBLUE BOTT,unknown,,,,,BLUE BOTT,,,,,\n"
    expect run_command("{command} --column text --width 22").stdout.contains(",unknown,")
    expect run_command("{command} --column text --width 9").stdout.contains(",partner_shortened,")
    expect run_command("{command} --column text --shortest 0").exit_code == 2
  })
}

test "--width and --shortest together decide which names may be cut off" with scenarios {
  rows: [Str] = [
    "STARBUCK,unknown,,,,,STARBUCK,,,,,",
    "PAYPAL *STAR,partner_shortened,P1,,PAYPAL, *,STAR,,,,,",
    "PAYPAL *STA,unknown,,,PAYPAL, *,STA,,,,,",
    "SQ *STARBUC,partner_shortened,P1,,SQ, *,STARBUC,,,,,",
    "UBER,partner,P4,,,,UBER,,,,,",
    "PAYPAL *UBER,ambiguous,,,PAYPAL, *,UBER,,,,,",
  ]

  expect_rows(assorted, rows, "--width 12 --shortest 4")
}

test "the columns that the options name are found whatever their case" with scenarios {
  rows: [Str] = [
    "west,ACME SEATTLE US,partner,P9,,,,ACME,,, ,SEATTLE US,",
    "east,ACME SEATTLE US,unknown,,,,,ACME SEATTLE US,,,,,",
  ]

  inputs = Inputs { ..look_alikes, layouts: "west,codes,1", columns: "ИСТОЧНИК,DÉSIGNATION" }
  expect_rows(inputs, rows, "--column Désignation --source-column источник")
}

test "--source-column needs --layouts, and is looked for only if they name a source"
    with scenarios {
  with_tool(() => {
    result = run_command("{command} --source-column source")
    expect result.exit_code == 2 and result.stderr.contains("--source-column needs --layouts")

    write_file("layouts", "source,kind,size\n")
    expect run_command("{command} --layouts layouts --source-column bank")
      == CommandResult { stdout: labeled }
  })
}

test "input that can't be used is refused, and the old output is kept" with scenarios {
  with_tool(() => {
    expect run_command("{command} --column text") == refusal(1, "in: there's no column called text")
    expect run_command("in --prefixes prefixes --places none --partners partners")
      == refusal(1, "none: no such file or folder")

    write_file("in", labeled)
    expect run_command(command) == refusal(1, "in: there's already a column called split_status")

    write_file("in", "description\nJOES\nA,B\n")
    result = run_command("{command} --out out")
    expect result.exit_code == 1 and result.stderr.starts_with("split-descriptors: in: line 3: ")
    expect read_file("out") == "old\n"
  })
}

test "layouts that can't be used are refused before anything is written" with scenarios {
  with_tool(() => {
    laid_out = "{command} --layouts layouts {each("", "--out out")}"
    expect run_command(laid_out) == refusal(1, "in: there's no column called source")
    expect run_command("{laid_out} --source-column bank")
      == refusal(1, "in: there's no column called bank")

    write_file("layouts", "source,kind,size\neast,codes,2\neast,codes,1\n")
    expect run_command(laid_out) == refusal(1, "layouts: line 3: this source already has a layout")

    write_file("layouts", "kind,size\ncodes,1\n")
    expect run_command(laid_out) == refusal(1, "layouts: there's no column called source")
    expect read_file("out") == "old\n"
  })
}

test "a cell under outlets that isn't yes, no or blank is refused, with its line" with scenarios {
  with_tool(() => {
    write_file("partners", "id,name,outlets\nP1,Marriott,yes\nP2,Shell,maybe\n")
    expect run_command(command) == refusal(1, "partners: line 3: outlets isn't yes, no or blank")
  })
}

// ---- Writing the outputs ----

test "an input is never overwritten" with scenarios {
  with_tool(() => {
    input = each("in", "prefixes", "places", "./partners", "others")
    output = each("--out", "--unmatched")
    expect run_command("{command} {output} {input}")
      == refusal(2, "an output would overwrite an input")
    expect run_command("{command} --layouts layouts {output} ./layouts")
      == refusal(2, "an output would overwrite an input")
  })
}

test "the groups never replace the labeled records" with scenarios {
  with_tool(() => {
    expect run_command("{command} --out new --unmatched ./new")
      == refusal(2, "--unmatched would overwrite the labeled records")
    expect read_file("new") == labeled
  })
}

test "an output that can't be written is reported" with scenarios {
  with_tool(() => {
    expect run_command("{command} --out none/out").exit_code == 3
  })
}

test "whatever fails, the output is the old file or the new one" with scenarios {
  with_tool(() => check_all_or_nothing("{command} --out out"))
}
