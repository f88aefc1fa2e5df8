#!/bin/sh
# Runs the built program on large lists, many records and descriptions of a megabyte each. Every
# record begins with the id of the partner that it should match, if any. The stages are listed at the
# end, and each works in a folder of its own. Set RECORDS to change the size of the first.
set -eu
records=${RECORDS:-200000}

# word(n) is a different four letters for each n, and megabyte(text) repeats the text to that size.
helpers='
  function word(n,   text, i) {
    for (i = 0; i < 4; i++) { text = text substr("BCDFGHJKLMNPQRSTVWXZ", n % 20 + 1, 1); n = int(n / 20) }
    return text
  }
  function megabyte(text) {
    while (length(text) < 1000000) text = text text
    return text
  }'

# Runs an awk program that may use those.
generate() {
  program=$1
  shift
  awk -F, -v records="$records" "$helpers $program" "$@"
}

# Writes 30,000 towns and 50,000 partners. With the argument "chains", every partner takes outlets.
write_lists() {
  printf 'prefix\nSQ *\nCLOVER\n' > prefixes
  generate 'BEGIN { print "town"; for (n = 0; n < 30000; n++) print "O" word(n) "IA" }' > places
  generate 'BEGIN {
    print "id,name\nlab,CLOVER FOOD LAB"
    for (n = 0; n < 50000; n++) print "p" n ",THE " word(n) " COMPANY"
  }' | if [ "${1:-}" = chains ]; then sed '1s/$/,outlets/; 2,$s/$/,yes/'; else cat; fi > partners
}

# Labels the file called "in". Checks each record's partner, that its pieces give back its
# description, and that the groups count every record that has no partner.
check() {
  "$PROGRAM" in "$@" --prefixes prefixes --places places --partners partners --out out --unmatched groups
  awk -F, 'NR > 1 {
    pieces = ""
    for (i = NF - 8; i <= NF; i++) pieces = pieces $i
    if ($1 != $(NF - 9) || $2 != pieces) { print "wrong: " substr($0, 1, 200); exit 1 }
  }' out
  [ "$(wc -l < out)" -eq "$(wc -l < in)" ]
  [ "$(awk -F, 'NR > 1 { gsub(/"/, "", $1); total += $1 } END { print total + 0 }' groups)" -eq "$(grep -c '^,' in)" ]
}

# Half of the merchants are partners. Names are cut to between 7 and all 14 of their letters.
many_records() {
  write_lists
  generate 'BEGIN {
    print "truth,description"
    for (n = 0; n < records; n++) {
      merchant = (n * 7919) % 100000
      name = substr("THE " word(merchant) " COMPANY", 1, 8 + n % 9)
      gap = n % 7 < 2 ? "" : n % 7 < 5 ? " " : " #" n % 1000 " "
      print (merchant < 50000 ? "p" merchant : "") "," (n % 2 ? "SQ *" : "") name gap "O" word(n % 30000) "IA"
    }
  }' > in
  check
}

# What a long description may be made of.
fillers='1 |SQ *|SQ |SQ|A|#1|A 1 |*| |é|CLOVER |123 A '

long_descriptions() {
  write_lists
  generate 'BEGIN {
    print "truth,description"
    count = split("'"$fillers"'", repeated, "|")
    for (i = 1; i <= count; i++) print ",X" megabyte(repeated[i]) "OBBBBIA\n," megabyte(repeated[i])

    # A listed name comes after a megabyte of prefixes, which are all looked at again.
    print "p0," megabyte("SQ *") "THE BBBB COMP #1 OBBBBIA"
    print "lab," megabyte("SQ *") "CLOVER FOOD LA #1 OBBBBIA"

    # A megabyte of numbers, or of words, comes between a listed name and its town.
    count = split("1 |5TH |HWY 101 ", repeated, "|")
    for (i = 1; i <= count; i++) {
      print "p0,THE BBBB COMP #1 " megabyte(repeated[i]) "OBBBBIA"
      print "lab,CLOVER FOOD LA *1 MAIN ST " megabyte(repeated[i]) "OBBBBIA"
    }
  }' > in
  check
}

# Each partner's purchase, as a source of each kind would send it.
each_layout() {
  write_lists
  printf 'source,kind,size\nname,name,12\ncodes,codes,2\nwhole,whole,19\n' > layouts
  generate '
    NR == 1 { print "truth,description,source" }
    NR > 2 {
      print $1 "," substr($2, 1, 12) "UNLISTED WA,name"
      print $1 "," $2 " OBBBBIA WA 98101,codes"
      print $1 "," $2 " OB,whole"
    }' partners > in
  check --layouts layouts
}

# The fields are full or nearly so, and the last description is a megabyte of codes.
long_descriptions_under_layouts() {
  write_lists
  generate 'BEGIN {
    print "truth,description"
    count = split("'"$fillers"'", repeated, "|")
    for (i = 1; i <= count; i++) print ",X" megabyte(repeated[i]) "OBBBBIA"
    print ",X" megabyte(" US")
  }' > in
  for layout in name,999999 codes,500000 whole,22; do
    printf 'source,kind,size\n,%s\n' $layout > layouts
    check --layouts layouts
  done
}

# Every chain has an outlet without a layout and under each kind.
outlets() {
  write_lists chains
  printf 'source,kind,size\nname,name,24\ncodes,codes,2\nwhole,whole,24\n' > layouts
  generate '
    NR == 1 { print "truth,description,source" }
    NR > 2 {
      print $1 ",SQ *" $2 " AIRPORT #12 OBBBBIA,"
      print $1 "," $2 " AIRPORTUNLISTED WA,name"
      print $1 "," $2 " AIRPORT OBBBBIA WA US,codes"
      print $1 "," $2 " AIRPORT,whole"
    }

    # An outlet takes a megabyte, or comes after a megabyte of prefixes, as a code may seem to.
    END {
      count = split("A |1 A |SQ |é ", repeated, "|")
      for (i = 1; i <= count; i++) print "p0,THE BBBB COMPANY AIRPORT " megabyte(repeated[i]) "OBBBBIA,"
      print "p0," megabyte("SQ *") "THE BBBB COMPANY AIRPORT WA US,codes"
      print "," megabyte("SQ *") " SQ SQ,codes"
    }' partners > in
  check --layouts layouts
}

# Every chain has a look-alike, which stops its outlets that begin alike and is stopped by it.
look_alikes() {
  write_lists chains
  echo "THE BBBB COMPANY PAY *" >> prefixes
  generate 'NR == 1 { print "id,name" } NR > 2 { print "m" $1 "," $2 " BEACH CAFE" }' partners > others
  generate '
    NR == 1 { print "truth,description" }
    NR > 2 {
      print $1 "," $2 " BAY RD OBBBBIA"
      print "," $2 " BEACH CAF PISMO"
      print "," $2 " BEACH OBBBBIA"
    }

    # A megabyte is the word after a chain, a number after a *, or the prefixes before a rival.
    END {
      print "p0,THE BBBB COMPANY B" megabyte("A")
      print ",THE BBBB COMPANY BEACH CAFE" megabyte("A")
      print ",THE BBBB COMPANY PAY" megabyte("A")
      print "p0,THE BBBB COMPANY *" megabyte("1-") "1 CA 94103"
      print "," megabyte("SQ *") "THE BBBB COMPANY B"
    }' partners > in
  check --others others
  [ "$(grep -c ',ambiguous,' out)" -eq 100002 ]
}

for stage in many_records long_descriptions each_layout long_descriptions_under_layouts outlets look_alikes; do
  start=$(date +%s)
  mkdir $stage
  (cd $stage; $stage)
  rm -r $stage
  echo "$stage took $(( $(date +%s) - start )) s"
done
