import ./intermediaries
import ./pieces
import ./samples { outline, sample_lists }

fn best(text: Str) -> Text {
  description = Spelling(text)
  lists = sample_lists()
  merchant = intermediaries.find(description, lists).end
  splits = possible_splits(description, merchant, lists, Cutoff { shortest: 6, room: :unknown })
  split = splits.max_by(split => split.weight()) else panic("there's always a split")
  outline(pieces.cut(description, split.cuts))
}

test "a listed prefix is the intermediary, however it's spaced" {
  expect best(each("SQ *JOES", "SQ*JOES", " SQ * JOES")) == "SQ|JOES||"
  expect best(each("SQ\t*JOES", "SQ\u{a0}*JOES", "SQ\u{3000}*JOES")) == "SQ|JOES||"
  expect best(each("SumUp JOES", "SumUp  *JOES", "SumUp_JOES")) == "SumUp|JOES||"
  expect best("PAYPAL *") == "PAYPAL|||"
}

test "a prefix needs its punctuation, and has to end a word" {
  expect best("SP PLUS PARKING") == "|SP PLUS PARKING||"
  expect best("SPAR *LOCAL") == "|SPAR *LOCAL||"
  expect best("SUMUPTOWN") == "|SUMUPTOWN||"
}

test "prefixes can be stacked, and the longest is taken" {
  expect best("PAYPAL *SQ *JOES") == "PAYPAL *SQ|JOES||"
  expect best("PAYPAL *EBAY *JOES") == "PAYPAL *EBAY|JOES||"
}

test "the longest listed town at the end is the town" {
  expect best("JOES YORK") == "|JOES||YORK"
  expect best("JOES NEW YORK NY") == "|JOES||NEW YORK NY"
  expect best("LONDON DELI ZURICH") == "|LONDON DELI||ZURICH"
  expect best("SQ *LONDON") == "SQ|||LONDON"
}

test "a town may be cut off" {
  expect best("JOES SAN FRANC") == "|JOES||SAN FRANC"
  expect best("JOES SEATTLE W") == "|JOES||SEATTLE W"
  expect best("JOES FISH") == "|JOES FISH||"
}

test "a long name may run into the town" {
  expect best("JOES PIZZERLONDON") == "|JOES PIZZER||LONDON"
  expect best("JOES PIZZANEW YORK") == "|JOES PIZZA||NEW YORK"
  expect best("SABBATH") == "|SABBATH||"
  expect best("SIMPLY LOVELY") == "|SIMPLY LOVELY||"
}

test "a description may have no letters" { expect best(each("", "  ", "***")) == "|||" }

test "a number before the town is the branch" {
  expect best("SQ *JOES #12 SEATTLE WA") == "SQ|JOES|12|SEATTLE WA"
  expect best("JOES1234LONDON") == "|JOES|1234|LONDON"
  expect best("JOE'S 12ELY") == "|JOE'S|12|ELY"
  expect best("JOES 877-555-0199") == "|JOES|877-555-0199|"
  expect best("JOES 7 DUBLIN 2") == "|JOES|7|DUBLIN 2"
  expect best("PAYPAL *4029357733") == "PAYPAL||4029357733|"
}

test "a branch may have a marker word or a letter, or be a reference" {
  expect best("JOES STORE #12 YORK") == "|JOES|STORE #12|YORK"
  expect best("JOES NO.5") == "|JOES|NO.5|"
  expect best("JOES T-1234 YORK") == "|JOES|T-1234|YORK"
  expect best("JOES MKTP*2K3LM1X LONDON") == "|JOES MKTP|2K3LM1X|LONDON"
}

test "digits can be part of a name" {
  expect best("7-ELEVEN 1234 YORK") == "|7-ELEVEN|1234|YORK"
  expect best("FOREVER 21 #12") == "|FOREVER 21|12|"
  expect best("SQ *CAFE24 YORK") == "SQ|CAFE24||YORK"
  expect best("1800 FLOWERS") == "|1800 FLOWERS||"
  expect best("STORE 24 YORK") == "|STORE|24|YORK"
  expect best("BACK 2 BASICS") == "|BACK 2 BASICS||"
}

test "words after a clear branch number are a street or an unlisted town" {
  expect best("JOES 1234 MAIN ST SEATTLE") == "|JOES|1234 MAIN ST|SEATTLE"
  expect best("JOES #1 LITTLE SNORING") == "|JOES|1|LITTLE SNORING"
  expect best("JOES 1234 SEAT") == "|JOES|1234|SEAT"
}

test "the words after a clear branch number, and the town, may have digits of their own" {
  expect best("JOES #123 5TH AVE SEATTLE") == "|JOES|123 5TH AVE|SEATTLE"
  expect best("JOES #123 TERMINAL 5 LONDON") == "|JOES|123 TERMINAL 5|LONDON"
  expect best("JOES 1234 MAIN ST DUBLIN 2") == "|JOES|1234 MAIN ST|DUBLIN 2"
  expect best("JOES #123 CORK 4") == "|JOES|123|CORK 4"
}

test "the words before the last clear branch number stay in the name" {
  expect best("STUDIO 360 YOGA #12 YORK") == "|STUDIO 360 YOGA|12|YORK"
}

test "the last marked branch that ends a word ends the name, whatever numbers follow" {
  expect best("JOES #12 HWY 101 STE 200 YORK") == "|JOES|12 HWY 101 STE 200|YORK"
  expect best("JOES #12 5TH AVE 10001") == "|JOES|12|5TH AVE 10001"
  expect best("JOES *12 34 HWY 101") == "|JOES|12|34 HWY 101"
  expect best("JOES #12 STE #200 HWY 101") == "|JOES #12 STE|200|HWY 101"
  expect best("JOES STORE 12A HWY 101") == "|JOES STORE 12A HWY|101|"
}

test "it does so even if the town runs into what follows it" {
  expect best("JOES #12 HWY 101SEATTLE") == "|JOES|12 HWY 101|SEATTLE"
  expect best("JOES #12 HWY 1RANCHO SANTA MARGARITA") == "|JOES|12|HWY 1RANCHO SANTA MARGARITA"
}

test "a marked number that goes straight on is all one branch" {
  expect best(each("JOES #800-555-0199", "JOES *800-555-0199")) == "|JOES|800-555-0199|"
  expect best("FOREVER 21 *800-555-0199") == "|FOREVER 21|800-555-0199|"
}

test "before a later long number, only a plain number goes on, and only a long one past a space" {
  expect best("JOES *12 34") == "|JOES|12 34|"
  expect best("JOES *12-3 4 HWY 101") == "|JOES|12-3|4 HWY 101"
  expect best("JOES *T12-345") == "|JOES|T12-345|"
  expect best("JOES *T12-345 HWY 101") == "|JOES|T12|345 HWY 101"
}
