import io
import system { FakeDisk }
import ./sheet { BadInput }

with Fs, Disk, FileInfo, FileControl = FakeDisk.new()

fn read_from(
  prefixes: Str = "prefix",
  places: Str = "town",
  partners: Str = "id,name",
  others: Str = "id,name",
) -> Lists {
  io.save("prefixes", prefixes)
  io.save("places", places)
  io.save("partners", partners)
  io.save("others", others)
  Lists.read("prefixes", "places", "partners", "others")
}

test "a prefix keeps the punctuation at its end" {
  lists = read_from(prefixes: "prefix,note\nSQ * ,Square\nSumUp,\n,\n")
  expect lists.prefixes.entries
    == [Entry { key: key_of("sq"), value: "*" }, Entry { key: key_of("sumup"), value: "" }]
}

test "a town is known with and without its region" {
  lists = read_from(places: "Region,Town\nNY,New York\n,Bath\n")
  expect lists.places.entries.map(entry => entry.key)
    == [key_of("bath"), key_of("newyork"), key_of("newyorkny")]
}

test "aliases share an id, and only the partner list makes partners" {
  lists = read_from(partners: "id,name\np1,Costa\n p1 ,Costa Coffee", others: "id,name\nm1,Costco")
  partner = Merchant { id: "p1", is_partner: true }
  expect lists.merchants.entries.map(entry => entry.value)
    == [partner, partner, Merchant { id: "m1", is_partner: false }]
}

test "a row that can't be used is refused" {
  expect read_from(prefixes: "prefix\n*") fails BadInput {
    message: "prefixes: line 2: the prefix has no letters or digits",
  }

  expect read_from(places: "town,region\n,WA") fails BadInput {
    message: "places: line 2: the town has no letters or digits",
  }

  expect read_from(partners: "id,name\n ,Costa") fails BadInput {
    message: "partners: line 2: the id is blank",
  }

  expect read_from(partners: "id,name\np1,Costa", others: "id,name\np1,Costco") fails BadInput {
    message: "others: line 2: \"p1\" is a partner's id",
  }
}

test "a no-break space in a list is a space like any other" {
  lists = read_from(
    prefixes: "prefix\nSQ\u{a0}*\u{a0}",
    places: "town,region\u{a0}\nSeattle,WA",
    partners: "id,name\np1\u{a0},Costa",
  )

  expect lists.prefixes.entries[0].value == "*"
  expect lists.places.entries.size == 2
  expect lists.merchants.entries[0].value.id == "p1"
}

test "yes makes a chain of just its own row's name, on either list" {
  yes = each("yes", " YES ", "\u{a0}Yes")
  no = each("no", " No\t", "", " ")
  lists = read_from(
    partners: "id,name,outlets\np1,Costa,{yes}\np1,Costa Coffee,{no}\np1,Costa,{no}\n,,",
    others: " Outlets,id,name\n{no},m1,Costco\n{yes},m2,Aldi",
  )

  expect lists.chains.entries.map(entry => entry.key) == [key_of("aldi"), key_of("costa")]
  expect lists.merchants.entries.size == 5
  expect read_from(partners: "id,name\np1,Costa").chains.entries.is_empty()
}

test "anything else under outlets is refused" {
  list = "id,name,outlets\na,Costa,yes\nb,Shell,{each("maybe", "y", "true", "1", "yes.", "n o")}"
  expect read_from(partners: list) fails BadInput {
    message: "partners: line 3: outlets isn't yes, no or blank",
  }

  expect read_from(others: list) fails BadInput {
    message: "others: line 3: outlets isn't yes, no or blank",
  }
}
