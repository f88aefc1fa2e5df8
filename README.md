# Merchant Descriptor Splitter

A command that separates card purchase descriptions into intermediary, merchant, branch and town, and matches them to a rewards program's partners. It also groups the unmatched records, so that staff can add the most useful aliases first.

| Description | Intermediary | Merchant | Branch | Town | Result |
|-|-|-|-|-|-|
| `SBUX0042NEW YORK` | | SBUX | 0042 | NEW YORK | Starbucks, by an alias |
| `SQ *BLUE BOTTLOAKLAND` | SQ | BLUE BOTTL | | OAKLAND | Blue Bottle Coffee, shortened |
| `SQ *BLUE BOT OAKLAND` | SQ | BLUE BOT | | OAKLAND | no match, as Blue Botany fits too |
| `SBUX #12 HWY 101 SEATTLE` | | SBUX | 12 HWY 101 | SEATTLE | Starbucks |
| `MARRIOTT DOWNTOWN SEATTLE` | | MARRIOTT | DOWNTOWN | SEATTLE | Marriott, which is marked for outlets |
| `PAYPAL *` | PAYPAL | | | | no match, though PayPal is a partner |

## Running it
`stet build` writes tmp/main. To try it on the files in example/:

    tmp/main example/records.csv \
      --prefixes example/prefixes.csv --places example/places.csv \
      --partners example/partners.csv --others example/others.csv \
      --out tmp/labeled.csv --unmatched tmp/unmatched.csv

The results are the files of those names in example/expected/. Every input is UTF-8 CSV with a header row, and may have more columns than these.

| Input | Columns |
|-|-|
| the records | `description`, or the one that `--column` names |
| `--prefixes` | `prefix`, such as `SQ *`. Punctuation at its end has to be in the description too |
| `--places` | `town`, and optionally a `region` that may follow it, such as `WA` |
| `--partners` | `id`, `name` and optionally `outlets`. To add an alias, add a row with the same id. See [Outlets](#outlets) |
| `--others` (optional) | the same, for merchants that aren't partners. List look-alikes here |
| `--layouts` (optional) | `source`, `kind` and `size`. See [Layouts](#layouts) |

- `--width N` says that descriptions are cut off only when they fill N characters. Give it if you know it. No shortened name or town is then recognized in a shorter one, and any name in a full one is checked against longer names. A record with a layout ignores it.
- `--shortest N` is the fewest letters and digits by which a shortened name or town is recognized. The default is 6.

It exits with 1 for a bad input file, 2 for a bad command line and 3 if it can't write an output. It labels about 150,000 records a second, and keeps only the lists and the groups in memory.

## Outlets
Some chains name their outlets in words, as in `MARRIOTT DOWNTOWN`. To match them all without an alias for each, put `yes` in the column `outlets` of the partners or the others:

    id,name,outlets
    P1,Marriott,yes
    P2,Sweetgreen,yes
    P2,SWTGRN,
    P3,Shell,no

That marks just the name in its row, so here SWTGRN isn't marked. A blank or `no` marks nothing. Case and surrounding spaces are ignored, and anything else is refused with its line number.

A record that would be `unknown` then matches if its merchant piece begins with a marked name, in full and ending a word. If several do, the longest is taken. The further words become the branch, or join it at the front, and the intermediary and the town stay as they are. This works under every layout.

**Mark a name only if no stranger's begins with it.** Marking Shell would credit it with the purchases of an unlisted Shell Beach Cafe, and those would no longer show up among the groups.

Other listed merchants stop the match as they stop any full name. So an unmarked Delta Dental makes `DELTA DENTAL PLAN` `ambiguous`, in a group called DELTA, if Delta is marked. To settle that group, mark Delta Dental too, or add Delta Dental Plan as its alias.

Another merchant's longer name also stops it when, from where the marked name starts:
- the description spells it whole, even if it runs into more, as `SHELL BEACH CAFEPISMO` spells Shell Beach Cafe, or
- the marked name with its whole next word is the start of it, as in `SHELL BEACH CAF PISMO`, and the description may be cut off. It may be if its width is unknown or its field is full.

So with that cafe listed, Shell's own `SHELL BEACH RD` may be `ambiguous` too, until you add it as an alias.

If a longer listed prefix meets either condition, the marked name takes no outlet, and the record stays `unknown`. So with the prefix `AMAZON PAY *`, a marked Amazon matches `AMAZON PRIME`, but not `AMAZON PA` or `AMAZON PAYJOES`. Its own `AMAZON PAYMENTS` needs an alias.

A marked name also stops another merchant's shortened match. With Marriott Downtown Deli listed, `MARRIOTT DOWNTOWN` is `ambiguous`, until it's added as an alias of one or the other.

## Layouts
Each source of records lays out the field its own way, and `--layouts` says how. Look at a few dozen of a source's descriptions, and choose the first kind that fits them all.

| If they have | Kind | Size | Example |
|-|-|-|-|
| the town at the same position every time | `name` | the characters before the town | `STARBUCKS             EMERYVILLE   CA` is 22 |
| the same number of state, country or postal codes at the end | `codes` | the number of codes | `STARBUCKS SEATTLE WA US` is 2 |
| neither, and are cut off at one width | `whole` | that width | `WHOLE FOODS MARKET SAN` is 22 |

- **`name`:** The first `size` characters are the name field, with the intermediary, merchant and branch. It's judged as under `--width`, but no town is looked for in it. All that follows is the town, listed or not, even a phone number.
- **`codes`:** A code is two or three letters from A to Z in either case, or five digits. Spaces come before each, and only spaces after the last. The first word is never a code, and nor is a word of the listed prefixes that open the description, such as the PAY of `AMAZON PAY`. What comes before the codes is judged at unknown width, and they then join the town. A description with too few is judged whole, at unknown width.
- **`whole`:** This is as `--width`, with one addition. A full field that would be `unknown` may be a listed name in full, followed directly by the start of a listed town, however short. That town has to start a word, and other merchants stop the match as in any full field.

A record's source is in its column `source`, or the one that `--source-column` names. Sources are compared exactly, after trimming spaces, and each may have one row. A row with a blank source covers every record that has no row of its own. If no row names a source, the records needn't have that column. A record with no layout is split as it is without `--layouts`.

example/layouts.csv has a source of each kind:

    source,kind,size
    east,name,22
    west,codes,2
    north,whole,22

This uses it, and prints example/expected/mixed.csv:

    tmp/main example/mixed.csv --layouts example/layouts.csv \
      --prefixes example/prefixes.csv --places example/places.csv \
      --partners example/partners.csv --others example/others.csv

## What it writes
**The labeled records** go to `--out`, or to standard output. Each keeps its columns, and gains `split_status`, `split_partner` and nine columns that join to make the description: the four pieces, the separator before each, and the ending. Cells are exact, so a spreadsheet could run one as a formula. Import this file as text.

| Status | Meaning |
|-|-|
| `partner` | The merchant piece is a partner's name or alias |
| `partner_shortened` | It's the start of one, and fits no other listed merchant |
| `ambiguous` | Several listed merchants fit |
| `unknown` | No listed merchant was recognized |
| `not_partner` | It's one of the `--others` |
| `no_merchant` | There's no name, or only an intermediary's |

**The groups** go to `--unmatched`, which is made for a spreadsheet. Each has a count of records, a status, a name, its shortened forms, the ids of the listed merchants that fit, and an example. Unknown and ambiguous groups come first, the largest on top. To settle one, add its name to the partners or the others. Work from the top: a name that has more records than a longer one keeps its own group, and until you add SUBWAY, its records would match a listed Subway Tile Co as a shortened name. If the example shows that the merchant's own name begins with a prefix that's listed without punctuation, include that: add Clover Food Lab, since FOOD LAB would also match a stranger's `SQ *FOOD LAB`.

## Guesses that can credit the wrong partner
| Description | Matches | Though it could be | To guard against it |
|-|-|-|-|
| `CAFE 1919 BAKERY` | Cafe | an unlisted Cafe 1919 Bakery | Add that name to `--others` |
| `CORNER CAFE DOV` | Corner Cafe Dovecote | a listed Corner Cafe in an unlisted Dover | Add that town to `--places` |
| `MARKET` | the only listed name that starts so | an unlisted Market | Add Market to `--others`, or give `--shortest 7`. `--width` stops it unless the field is full |
| `PAYPALC` | PayPal Credit | PayPal and one letter of any name | Add PAYPALC to `--others`, or give `--shortest 8`. `--width` stops it unless the field is full |
| `UBER` | Uber | a listed Uber Eats, cut off | Give `--width`, which makes it ambiguous in a full field |
| `CHINA NO 1 GRILL` | China | an unlisted China No 1 Grill, even if a branch number follows | Add that name to `--others` |
| `SHELL BEACH CAFE`, with Shell marked for outlets | Shell | an unlisted Shell Beach Cafe | Don't mark Shell. Adding that name to `--others` helps, but [not always](#whats-proved) |
| `CLOVER VALLEY`, with the prefix `CLOVER` | Valley Farm | just the listed town of Clover Valley | Add Clover Valley to `--others` |
| `SHELL BAR`, under a wrong layout, such as one code | Shell | a listed Shell Bar, from a source that has no codes | Check each source's layout against its records, above all those that the blank row covers |
| `TARGET SEA`, filling a `whole` field | Target, by a very short town: Seattle | an unlisted Target Seafood | Add that name to `--others`, or give `--width` in place of the layout |
| `CAFE SAN` | Cafe San | a listed Cafe in San Francisco, cut off | Nothing does, since a full name overrules a shorter one |

## What's proved
These hold for any description and lists, whenever the code gives an answer. They speak of names as letters and digits, and of the lists as they were read. A match may be with a partner or with one of the others.

They hold under every layout, where they speak of the part that's judged: the name field, or what comes before the codes. The size of a `name` or `whole` layout counts as `--width`. A field is full if it's at most one character short of that.

**Layouts**
- A record is labeled and grouped by just the part that's judged.
- A name field is the first `size` characters, whatever follows, unless the next one combines with them as an accent does. None of it is taken for the town.
- If a description ends in enough codes after its first word, with plain spaces around them, what comes before them is judged, whichever codes they are. The one exception is where they'd start inside the listed prefixes that open it, with their punctuation or without. It's then judged whole.
- Before outlets are tried, `whole` gives the same answer as `--width`, except that a full field that would be `unknown` may get a listed merchant or be `ambiguous`.

**Outlets**
- Only a record that would be `unknown` is tried as an outlet, and if that changes it, it's matched or `ambiguous`.
- Its merchant piece becomes the longest marked name that began it, in full and ending a word. The further words go to the branch, and the intermediary and the town stay as they were.
- It's matched only if no other merchant has that name, and never as a shortened name. The rules below hold for it too.
- It isn't matched if, from where the marked name starts, the description spells another merchant's longer name, or may be cut off and spells the start of one to the end of the next word.
- There's no outlet at all where the same is true of a longer prefix.
- A record doesn't stay `unknown` if its merchant piece begins with a marked name in that way, unless a prefix reaches into the longest one, or is longer and stops it so.

**Rivals**

A town here is a listed one, with its region or without, and with nothing after it. A name field has none.

- A shortened name matches only when every listed name that starts with it belongs to one merchant. The same goes for a full name that runs into the next piece or is in a full field. Two merchants with the same name never match by it.
- A merchant that fits any other split stops a match too, unless a full name overrules that split by being longer. To fit, its name has to be that split's, or start with it where `--shortest` and `--width` allow a shortened name.
- The splits include every one in which all that follows the name is a plain number, a town, both or neither. A town that's cut off needs `--shortest` letters, and a full field if `--width` is given. One that doesn't start a word needs four letters.
- Three kinds of rival stop a match even if no split shows them:
  - a whole name that's followed by just the start of a town, even one letter of it, unless `--width` shows that nothing was cut off or a longer full name overrules it
  - a whole name that's longer than the merchant piece and ends a word, whatever follows it
  - a name, whole or shortened, that starts at a word of the intermediary, and ends with the merchant piece or in either of those ways
- Two more kinds stop a shortened match, whether or not a prefix that the merchant piece has taken in is read as part of their name:
  - a merchant that has marked the longest marked name that begins the piece, in full and ending a word
  - a whole name that leaves just one word of the piece, which is STORE, STR, BRANCH, UNIT, NO or NR, whole or cut off. This name may start at any word of the intermediary
- If the merchant piece has taken in a prefix, a shortened name matches only when no other merchant's name starts with it, with that prefix or without. Any match is also stopped by a merchant that fits the rest of the piece, fits a split after the prefix that isn't overruled, or is one of the first two kinds of rival there.

**So listing a look-alike doesn't always stop a match.** Take Shell as marked for outlets, and Shell Beach Cafe as listed. These are still credited to Shell:
- `SHELL BEAPISMO` and `SHELL BEACH12 PISMO`, unless the field is full. The cafe's name is cut off in the word after the marked one, and that word runs into more.
- `SHELL BEACH CAF`, where `--width` or a layout shows room to spare, so that it can't have been cut off.
- `SHELL BCH CAFE`, unless the field is full. An abbreviation needs an alias.

**Prefixes**
- The intermediary is nothing but listed prefixes with their punctuation, and the merchant piece doesn't start with another. The exception is that it may take in the last one, if the record would otherwise be `unknown` and is then matched or `ambiguous`. It never starts with a prefix that's listed with punctuation and has it.
- A match always has letters beyond the prefixes at the start, however many there are, and with their punctuation or without. That doesn't cover a prefix that's cut off or runs into more of a word, except as above for outlets. With the prefix `AMAZON PAY *`, a marked Amazon still matches `AMAZON PALUXEMBOURG`, even if that town is listed. Marked or not, it matches `AMAZON PA` where a layout takes PA for a code, or for the start of Paris.
- In a shortened match, at least `--shortest` letters are beyond them, and those aren't a listed town or the start of a prefix.
- A shortened name is never just prefixes and digits, alone or before a listed town or the start of another prefix, even with nothing to separate them. A full name can be, as SPIN is with the prefixes SP and IN.

**Matches**
- A matched merchant has a listed name that the merchant piece spells, or begins to.
- No shortened name matches when all that follows the intermediary is a listed town or the start of one, even if the merchant piece takes in the last prefix. A full name can: a marked Shell matches `SQ *SHELL BEAC` though Shell Beach is a listed town.
- With `--width`, a shortened name matches only in a full field.
- A record is matched or `ambiguous` if one of its splits fits a listed name. That leaves out:
  - a split at a very short town, or one whose name a prefix reaches into
  - a shortened name that could be a town, the start of a prefix, or prefixes run together
  - a shortened name in a record that could be just an intermediary and the start of a town
- It takes two merchants to make a record `ambiguous`. One has a name that starts with a split's name, and the other does too or stops it by one of the rules above.

**The labeled row**
- It begins with the record's own cells, and its last nine join to make exactly the description. Each piece's cell has the part that the chosen split gave it.
- The status cell is the word for the verdict, and only a match with a partner fills the partner column.

**Groups**
- A record that has no partner is counted once, under its own status and merchant name. A partner's isn't counted.
- Each of those names then belongs to exactly one group, whose count is just its names' records. A name joins a longer one only if both are unknown, each of its records could be a shortened name, no other unknown group's name starts with it, and it has no more records than the longer name has by itself.
- Unknown and ambiguous groups come first, the largest on top.

## What's only tested
- Reducing names to their letters, and telling where a word ends, what's a digit and what punctuation follows a prefix. The proofs take those as given.
- Finding the other splits, such as those with STORE 12, a reference, an unlisted town or an address after the branch. A rival that fits only such a split stops a match once the split is found.
- Finding each record's layout, that an accent stays in the name field with its letter, that other white space may surround a code, and that a description with too few codes is judged whole.
- That the pieces which were judged are the same in the whole description, and the rest joins the town.
- That an outlet matches when its marked name begins with a prefix, as PayPal Credit does.
- That a full name can match though another merchant's longer name starts with it, as in `DELTA ONBOARD` with Delta marked and Delta Dental listed.
- That `whole` adds exactly the matches of a full name before a very short town.
- That the longest prefix is taken, and which split is chosen when several would do or none matches.
- That a partner matches after a prefix that has lost its punctuation, or by a name that begins with one that's listed without any, that a full name does overrule a shorter split, and whether an unmatched record is `unknown` or `no_merchant`.
- That shortened forms do join a group, that a cut-off town doesn't, that a group's name works as an alias, the order of groups of one size, and the candidates, forms and example that are shown.
- That the command labels, writes and counts each record once, and writes the groups as they were ranked.
- Reading the lists and which of their names are marked, reading and writing CSV, reading the options, that an output never replaces an input or the other output, and that `--out` is saved whole or not at all.
- That no input makes it panic. Indexes that aren't proved to be in range are checked at run time.
