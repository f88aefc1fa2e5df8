import io
import system { FakeDisk }
import ./sheet { BadInput }

with Fs, Disk, FileInfo, FileControl = FakeDisk.new()

fn read_from(rows: Str) -> Layouts {
  io.save("layouts", "source,kind,size\n{rows}")
  Layouts.read("layouts")
}

test "sources are compared exactly, after trimming spaces" {
  layouts = read_from(" west\u{a0}, codes , 1 \n,,\nWest,codes,2")
  expect layouts.find(each("west", " west ", "\u{a0}west")) == :codes(1)
  expect layouts.find("West") == :codes(2)
  expect layouts.find(each("WEST", "we st", "west.", "")) is none
  expect layouts.names_a_source()
}

test "a blank source covers those that have no row of their own" {
  layouts = read_from(" ,codes,1\nwest,codes,2")
  expect layouts.find("west") == :codes(2)
  expect layouts.find(each("east", "", " ")) == :codes(1)
  expect not read_from(each("", " ,codes,1")).names_a_source()
}

test "a repeated source is refused" {
  expect read_from(each("a,codes,1\n\n a ,codes,1", ",codes,1\n\n ,codes,2")) fails BadInput {
    message: "layouts: line 4: this source already has a layout",
  }
}

test "another kind is refused" {
  expect read_from("a,{each("", "code", "CODES", "unstated")},1") fails BadInput {
    message: "layouts: line 2: the kind isn't name, codes or whole",
  }
}

test "a size that isn't a whole number from 1 up is refused" {
  size = each("", "0", "-1", "1.5", "2 2", "two", "99999999999999999999")
  expect read_from("a,codes,{size}") fails BadInput {
    message: "layouts: line 2: the size isn't a whole number from 1 up",
  }
}
