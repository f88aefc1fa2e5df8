# Merchant Descriptor Splitter

A card purchase arrives with its intermediary, merchant, branch and town squeezed into one short description, such as `SQ *BLUE BOTTLOAKLAND`. This command separates those pieces and matches the merchant to a rewards program's partners. It also groups the records that didn't match, so that staff can add the most useful aliases first.

## Try it
Run `stet build`, which writes tmp/main. Then label a copy of the records in example/:

```console
$ mkdir -p tmp/try && cp example/*.csv tmp/try && cd tmp/try
$ ../main records.csv --prefixes prefixes.csv --places places.csv \
    --partners partners.csv --others others.csv --out labeled.csv --unmatched groups.csv
$ cut -d, -f3-5,7,9,11,13 labeled.csv | head -6
description,split_status,split_partner,split_intermediary,split_merchant,split_branch,split_town
SQ *BLUE BOTTLE COFFEE #12 OAKLAND CA,partner,P1,SQ,BLUE BOTTLE COFFEE,12,OAKLAND CA
SQ *BLUE BOTTLOAKLAND,partner_shortened,P1,SQ,BLUE BOTTL,,OAKLAND
SQ *BLUE BOT OAKLAND,ambiguous,,SQ,BLUE BOT,,OAKLAND
STARBUCKS STORE 00421 SEATTLE WA,partner,P2,,STARBUCKS,STORE 00421,SEATTLE WA
SBUX0042NEW YORK,partner,P2,,SBUX,0042,NEW YORK
```

BLUE BOTTL can only be Blue Bottle Coffee, but BLUE BOT could also be Blue Botany, so it earns no match. The records that have no partner are in the groups:

```console
$ cat groups.csv
records,status,name,shortened_forms,candidates,example
3,unknown,JOE'S PIZZERIA,JOES PIZZ,,TST* JOE'S PIZZERIA NEW YORK
"1","ambiguous","BLUE BOT","","M1; P1","SQ *BLUE BOT OAKLAND"
1,unknown,KNITWITS,,,PAYPAL *KNITWITS 4029357733
1,not_partner,BLUE BOTANY,,M1,BLUE BOTANY LONDON
1,no_merchant,,,,PAYPAL *
```

Say that the top group is the partner P8, Joseph's Pizza Company, under its trading name. To add an alias, add a row with that id and the group's name. All three records then match:

```console
$ echo "P8,JOE'S PIZZERIA," >> partners.csv
$ ../main records.csv --prefixes prefixes.csv --places places.csv \
    --partners partners.csv --others others.csv | cut -d, -f3-5 | grep JOE
TST* JOE'S PIZZERIA NEW YORK,partner,P8
TST* JOES PIZZNEW YORK,partner_shortened,P8
JOES PIZZERIA #2 YORK,partner,P8
```

Work through the groups from the top, and put a merchant that isn't a partner in the others.

## What it reads
Every input is UTF-8 CSV with a header row, and may have more columns than these.

| Input | Columns |
|-|-|
| the records | `description`, or the one that `--column` names |
| `--prefixes` | `prefix`, such as `SQ *`. Punctuation at its end has to be in the description too |
| `--places` | `town`, and optionally a `region` that may follow it, such as `WA` |
| `--partners` | `id`, `name` and optionally `outlets`, with a row for each name |
| `--others` (optional) | the same, for merchants that aren't partners. Only a listed look-alike can stop a match |
| `--layouts` (optional) | `source`, `kind` and `size` |

Give `--width N` if you know that descriptions are cut off only when they fill N characters. No shortened name or town is then recognized in a shorter one, and any name in a full one is checked against longer names. `--shortest N` is the fewest letters and digits by which a shortened name or town is recognized, and is 6 by default.

**Outlets.** Some merchants name their outlets in words, as in `MARRIOTT DOWNTOWN`. Put `yes` under `outlets` to make that row's name a *chain*. A record that would be `unknown` then matches if its merchant piece begins with the chain's whole name, and the further words become the branch.

**Layouts.** If your sources lay out the description in different ways, give each one a row in `--layouts`, as example/layouts.csv does for example/mixed.csv. Look at a few dozen of its descriptions, and choose the first kind that fits them all.

| If they have | Kind | Size | Example |
|-|-|-|-|
| the town at the same position every time | `name` | the characters before the town, which are the *name field* | `STARBUCKS             EMERYVILLE   CA` is 22 |
| the same number of state, country or postal codes at the end | `codes` | the number of codes | `STARBUCKS SEATTLE WA US` is 2 |
| neither, and are cut off at one width | `whole` | that width | `WHOLE FOODS MARKET SAN` is 22 |

A record's source is in its column `source`, or the one that `--source-column` names. A row with a blank source covers every record that has no row of its own. A record with a layout ignores `--width`.

## What it writes
The labeled records go to `--out`, or to standard output. Each keeps its columns, and gains `split_status`, `split_partner` and nine columns that join to make the description: the four pieces, the separator before each, and the ending.

| Status | Meaning |
|-|-|
| `partner` | The merchant piece is a partner's name or alias |
| `partner_shortened` | It's the start of one, and fits no other listed merchant |
| `ambiguous` | Several listed merchants fit |
| `unknown` | No listed merchant was recognized |
| `not_partner` | It's one of the `--others` |
| `no_merchant` | There's no name, or only an intermediary's |

The groups go to `--unmatched`, which is made for a spreadsheet. The candidates in it are the ids of the listed merchants that fit.

The command exits with 1 for a bad input file, 2 for a bad command line and 3 if it can't write an output. It labels about 150,000 records a second, and keeps only the lists and the groups in memory.

## Limits
**It can credit the wrong partner.** A description is short, and some have more than one meaning.

| Description | Matches | Though it could be | To guard against it |
|-|-|-|-|
| `APPLEWOOD`, where the ordinary word Wood is a listed town | Apple | an unlisted Applewood | Add that name to `--others` |
| `GOOGLE *1PASSWORD` | Google | a seller that's paid through Google | Add `GOOGLE *` to `--prefixes` |
| `CENTURY 16` | Century 21 | an unlisted Century 16 | Add that name to `--others` |
| `STUDIO 540310` | Studio | a listed Studio 54, and its branch 0310 | Add the name with that branch as an alias |
| `CAFE 1919 BAKERY` or `CHINA NO 1 GRILL` | Cafe or China | an unlisted name with a number in it | Add that name to `--others` |
| `MARKET` or `PAYPALC` | Market Basket or PayPal Credit | an unlisted Market, or PayPal and one letter of any name | Add it to `--others`, or raise `--shortest`. `--width` stops it unless the field is full |
| `UBER` | Uber | a listed Uber Eats, cut off | Give `--width`, which makes it ambiguous in a full field |
| `CORNER CAFE DOV` | Corner Cafe Dovecote | a listed Corner Cafe in an unlisted Dover | Add that town to `--places` |
| `CAFE SAN` | Cafe San | a listed Cafe in San Francisco, cut off | Nothing does, since a full name overrules a shorter one |
| `CLOVER VALLEY`, with the prefix `CLOVER` | Valley Farm | just the listed town of Clover Valley | Add Clover Valley to `--others` |
| `SHELL BAR`, under a wrong layout, such as one code | Shell | a listed Shell Bar | Check each source's layout, above all the blank row's |
| `TARGET SEA`, filling a `whole` field | Target, in Seattle | an unlisted Target Seafood | Add that name to `--others`, or give `--width` in place of the layout |

**A chain takes the purchases of strangers whose names begin with its own,** and they then show up in no group. So make Shell a chain only if there's no Shell Beach Cafe.
- Listing the cafe doesn't always help. Unless the field is full, Shell still gets `SHELL BCH CAFE`, `SHELL BEAPISMO` and `SHELL BEACH12 PISMO`. It gets `SHELL BEACH CAF` if the field has room to spare, and `SQ *SHELL BEAC` though Shell Beach is a listed town.
- A chain can also take a prefix that's cut off. With the prefix `AMAZON PAY *`, a chain Amazon gets `AMAZON PALUXEMBOURG`. Chain or not, it gets `AMAZON PA` where a layout takes PA for a code or the start of a town.

**It can miss a partner.** Each of these needs an alias.
- An abbreviation such as `SBUX` isn't a shortened name.
- `SQ STARBUCKS` is `unknown`, since the prefix has lost its `*`. So is `STARBUCKS STORE NO 12`, with two words before the number.
- A chain's own outlet can look like something else that's listed, as `SHELL BEACH RD` and `AMAZON PAYMENTS` do.

**A group's name isn't always a good alias,** so read its example first.
- `1-800-FLOWERS.COM` is grouped as `1`, and that alias would match `1-800-CONTACTS INC` too.
- If the merchant's own name begins with a prefix that has no punctuation, include it. Add Clover Food Lab, since FOOD LAB would also match a stranger's `SQ *FOOD LAB`.
- Until you add a larger group such as SUBWAY, an alias Subway Tile Co would match its records as a shortened name.
- `DELTA DENTAL PLAN` is grouped as DELTA if Delta is a chain and Delta Dental is listed. Make Delta Dental a chain too, or add the longer name as its alias.
- Some ambiguous groups can't be settled by their name. With Hilton Garden Inn listed, `HILTON0042` stays ambiguous, since that name may have been cut off before the number.

**Files need some care.** A line of only spaces stops the run if the file has several columns. The labeled cells are exact, so a spreadsheet could run one as a formula. Import that file as text.

## What's proved
These hold for any description and lists, under every layout, whenever the code gives an answer. They speak of names as letters and digits, and of the lists as they were read.

- **Nothing is altered.** A labeled row begins with the record's own cells, and its pieces and separators join to make exactly the description.
- **A match has a listed name behind it,** which the merchant piece spells or begins to. Only a match with a partner fills the partner column.
- **A shortened name matches only when every listed name that starts with it is one merchant's.** It also has at least `--shortest` letters, and fills its field if the width is known.
- **Another merchant stops a match** if it has the same name. It also does if the description is its whole name and then just a plain number or a listed town, unless a longer full name overrules it. No town is looked for in a name field.
- **Prefixes alone never match,** if they're whole and each ends a word. An intermediary and then just a listed town, whole or cut off, never earn a shortened match.
- **Only a chain's name in full takes an outlet's words,** and only in a record that would be `unknown`. It isn't matched where the description spells a longer prefix or another merchant's longer name from there.
- **It doesn't just refuse.** A listed name in full after the intermediary is matched or `ambiguous` if at most a plain number follows it and no prefix reaches into it. It takes two listed merchants to make a record `ambiguous`.
- **A layout's town or codes don't sway the answer.** A record is labeled and grouped by just its name field, or by what comes before its codes.
- **Each unmatched record that's counted is in exactly one group.** Unknown and ambiguous groups come first, the largest on top, and no shortened form has more records than its group's own name.

The claims in src/ say more, and exactly. Start at `label` in src/matching.stet, which gives the order in which a description is tried.

## What's only tested
- The proofs take it as given how a name is reduced to its letters, where a word ends, and what's a digit or punctuation.
- Finding the less plain splits is only tested, such as those with STORE 12, a reference, an address or a very short town. So is which split is chosen, and whether a record is `unknown` or `no_merchant`.
- That a name is matched, and isn't left `ambiguous` by a longer one, is only tested. So is matching a name that begins with a prefix.
- Finding each record's layout is only tested, and so are odd spaces and accents around a name field or a code, too few codes, and that the rest joins the town.
- The tests alone show that a group's name works as an alias, and check the forms, candidates and example that are shown.
- Reading the options and the lists, reading and writing CSV, and handling each record exactly once are only tested. So is that an output never replaces an input, and that `--out` is saved whole or not at all.
- No test makes it panic, but that isn't proved.

To check a change, run `stet prove --thorough` and then `stet test --thorough --scripts`. NOTES.md has the rules that this page leaves out.
