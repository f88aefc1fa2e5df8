import io
import system { FakeDisk }
import ./output
import ./pieces
import ./samples { outline, sample_lists }
import ./sheet { BadInput }

with Fs, Disk, FileInfo, FileControl = FakeDisk.new()

fn read_from(rows: Str) -> Layouts {
  io.save("layouts", "source,kind,size\n{rows}")
  Layouts.read("layouts")
}

test "sources are compared exactly, after trimming spaces" {
  layouts = read_from(" west\u{a0}, codes , 1 \n,,\nWest,codes,2")
  expect layouts.find(each("west", " west ", "\u{a0}west")) == :codes(1)
  expect layouts.find("West") == :codes(2)
  expect layouts.find(each("WEST", "we st", "west.", "")) is none
  expect layouts.names_a_source()
}

test "a blank source covers those that have no row of their own" {
  layouts = read_from(" ,codes,1\nwest,codes,2")
  expect layouts.find("west") == :codes(2)
  expect layouts.find(each("east", "", " ")) == :codes(1)
  expect not read_from(each("", " ,codes,1")).names_a_source()
}

test "a repeated source is refused" {
  expect read_from(each("a,codes,1\n\n a ,codes,1", ",codes,1\n\n ,codes,2")) fails BadInput {
    message: "layouts: line 4: this source already has a layout",
  }
}

test "another kind is refused" {
  expect read_from("a,{each("", "code", "CODES", "unstated")},1") fails BadInput {
    message: "layouts: line 2: the kind isn't name, codes or whole",
  }
}

test "a size that isn't a whole number from 1 up is refused" {
  size = each("", "0", "-1", "1.5", "2 2", "two", "99999999999999999999")
  expect read_from("a,codes,{size}") fails BadInput {
    message: "layouts: line 2: the size isn't a whole number from 1 up",
  }
}

fn outcome(layout: Layout, text: Str, partners: [Str], others: [Str] = []) -> Text {
  judged = Spelling(layout.judged_part(text))
  lists = sample_lists(partners, others)
  label = layout.label(judged, lists, 6)
  "{outline(pieces.cut(Spelling(text), label.cuts))} {output.status_of(label.verdict).name}"
}

fn when_full(text: Str, partners: [Str], others: [Str] = []) -> Text {
  outcome(:whole(text.size), text, partners, others)
}

test "one letter of a town is enough, but only in a whole field that's full" {
  expect outcome(:whole(each(6, 7, 8)), "SHELL L", ["Shell"]) == "|SHELL||L partner"
  for layout in [Layout.whole(9), Layout.unstated(7), Layout.name(7), Layout.codes(1)] {
    expect outcome(layout, "SHELL L", ["Shell"]) == "|SHELL L|| unknown"
  }
}

test "a very short town starts a word, straight after a full name" {
  text = each("STARBUCKSLO", "STARBUCKS'S", "STARBUCKS 12 LO", "STARBUCK LO", "STARBUCKS LU")
  expect when_full(text, ["Starbucks"]) == "|{text}|| unknown"
  expect when_full("STARBUCKS SAN F", [], ["Starbucks"]) == "|STARBUCKS||SAN F not_partner"
}

test "a very short town changes only a record that would be unknown" {
  expect when_full("SHELL LO", ["Shell|Shell London"]) == "|SHELL LO|| partner_shortened"
  expect when_full("SUMUP SHELL L", ["SumUp Shell Lane|Shell"])
    == "|SUMUP SHELL L|| partner_shortened"
}

test "a name before a very short town may take in a prefix, but may not be one" {
  expect when_full("SQ *SUMUP DELI LO", ["SumUp Deli"]) == "SQ|SUMUP DELI||LO partner"
  expect when_full("SUMUP LO", ["SumUp"]) == "SUMUP|LO|| unknown"
  expect when_full("PAYPAL LO", ["PayPal"]) == "|PAYPAL LO|| unknown"
  expect when_full("SQ *PAYPAL LO", ["PayPal"]) == "SQ|PAYPAL LO|| unknown"
}

test "other merchants stop a name before a very short town, as in any full field" {
  expect when_full("SUMUP DELI LO", ["Deli"], [each("Deli Express", "DELI", "SumUp Deli")])
    == "SUMUP|DELI||LO ambiguous"
  expect when_full("CAFE SAN F", ["Cafe San"], ["Cafe"]) == "|CAFE SAN||F partner"
}
