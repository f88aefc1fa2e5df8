# Merchant Descriptor Splitter

A command that separates card purchase descriptions into intermediary, merchant, branch and town, and matches them to a rewards program's partners. It also groups the unmatched records, so that staff can add the most useful aliases first.

| Description | Intermediary | Merchant | Branch | Town | Result |
|-|-|-|-|-|-|
| `SBUX0042NEW YORK` | | SBUX | 0042 | NEW YORK | Starbucks, by an alias |
| `SQ *BLUE BOTTLOAKLAND` | SQ | BLUE BOTTL | | OAKLAND | Blue Bottle Coffee, shortened |
| `SQ *BLUE BOT OAKLAND` | SQ | BLUE BOT | | OAKLAND | no match, as Blue Botany fits too |
| `PAYPAL *` | PAYPAL | | | | no match, though PayPal is a partner |

## Running it
`stet build` writes tmp/main. To try it on the files in example/:

    tmp/main example/records.csv \
      --prefixes example/prefixes.csv --places example/places.csv \
      --partners example/partners.csv --others example/others.csv \
      --out tmp/labeled.csv --unmatched tmp/unmatched.csv

The results are the files in example/expected/. Every input is UTF-8 CSV with a header row, and may have more columns than these.

| Input | Columns |
|-|-|
| the records | `description`, or the one that `--column` names |
| `--prefixes` | `prefix`, such as `SQ *`. Punctuation at its end has to be in the description too |
| `--places` | `town`, and optionally a `region` that may follow it, such as `WA` |
| `--partners` | `id` and `name`. To add an alias, add a row with the same id |
| `--others` (optional) | the same, for merchants that aren't partners. List look-alikes here |

- `--width N` says that descriptions are cut off only when they fill N characters. Give it if you know it. Nothing in a shorter one is then taken as cut off, and any name in a full one is checked against longer names.
- `--shortest N` is the fewest letters and digits by which a shortened name or town is recognized. The default is 6.

It exits with 1 for a bad input file, 2 for a bad command line and 3 if it can't write an output. It labels about 200,000 records a second, and keeps only the lists and the groups in memory.

## What it writes
**The labeled records** go to `--out`, or to standard output. Each keeps its columns, and gains `split_status`, `split_partner` and nine columns that join to make the description: the four pieces, the separator before each, and the ending. Cells are exact, so a spreadsheet could run one as a formula. Import this file as text.

| Status | Meaning |
|-|-|
| `partner` | The merchant piece is a partner's name or alias |
| `partner_shortened` | It's the start of one, and fits no other listed merchant |
| `ambiguous` | Several listed merchants fit |
| `unknown` | No listed merchant was recognized |
| `not_partner` | It's one of the `--others` |
| `no_merchant` | There's no name, or only an intermediary's |

**The groups** go to `--unmatched`, which is made for a spreadsheet. Each has a count of records, a status, a name, its shortened forms, the ids of the listed merchants that fit, and an example. Unknown and ambiguous groups come first, the largest on top. To settle one, add its name to the partners or the others.

## What's proved
These hold for any description and lists, whenever the code gives an answer.
- A shortened name matches only when every listed name that starts with it belongs to one merchant. The same goes for a full name that runs into the next piece or is in a full field. Two merchants with the same name never match by it.
- A matched merchant has a listed name that the merchant piece spells, or begins to. Only a match with a partner fills the partner column.
- A matched name comes after the prefixes that were found. It isn't empty or itself a listed prefix, and a shortened one isn't the start of a prefix.
- A labeled row begins with the record's own cells, and its last nine join to make exactly the description.
- Counting an unmatched record adds one to the groups' total, and a matched one adds nothing. Merging and ranking keep that total, and the groups are in the order above.

## What's only tested
- Reducing names to their letters, finding the prefixes, towns and branches, choosing among the splits, and telling whether a field is full.
- That a partner which should match does, and that a merchant which fits a different split stops a match.
- That records land in the right group, and that its name then works as an alias.
- Reading and writing CSV, the options, and that `--out` is saved whole or not at all.
