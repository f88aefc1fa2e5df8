#!/bin/sh
# Runs the built program on large lists and many records whose partners are known, and then on
# descriptions of a megabyte each, without layouts and with. Set RECORDS to try another number.
set -eu
records=${RECORDS:-200000}

awk -v records="$records" '
  function word(n,   text, i) {
    for (i = 0; i < 4; i++) { text = text substr("BCDFGHJKLMNPQRSTVWXZ", n % 20 + 1, 1); n = int(n / 20) }
    return text
  }
  BEGIN {
    print "prefix\nSQ *\nCLOVER" > "prefixes"
    print "town" > "places"
    for (n = 0; n < 30000; n++) print "O" word(n) "IA" > "places"
    print "id,name\nlab,CLOVER FOOD LAB" > "partners"
    for (n = 0; n < 50000; n++) print "p" n ",THE " word(n) " COMPANY" > "partners"

    # Half of the merchants are partners. Names are cut to between 7 and all 14 of their letters.
    print "truth,description"
    for (n = 0; n < records; n++) {
      merchant = (n * 7919) % 100000
      name = substr("THE " word(merchant) " COMPANY", 1, 8 + n % 9)
      gap = n % 7 < 2 ? "" : n % 7 < 5 ? " " : " #" n % 1000 " "
      print (merchant < 50000 ? "p" merchant : "") "," (n % 2 ? "SQ *" : "") name gap "O" word(n % 30000) "IA"
    }
  }' > in

# Checks each record's partner, and that its pieces give back its description.
check() {
  "$PROGRAM" "$@" --prefixes prefixes --places places --partners partners --out out --unmatched groups
  awk -F, 'NR > 1 {
    pieces = ""
    for (i = NF - 8; i <= NF; i++) pieces = pieces $i
    if ($1 != $(NF - 9) || $2 != pieces) { print "wrong: " substr($0, 1, 200); exit 1 }
  }' out
  [ "$(wc -l < out)" -eq "$(wc -l < "$1")" ]
  [ "$(awk -F, 'NR > 1 { gsub(/"/, "", $1); total += $1 } END { print total + 0 }' groups)" -eq "$(grep -c '^,' "$1")" ]
}

start=$(date +%s)
check in
echo "$records records took $(( $(date +%s) - start )) s"

awk 'BEGIN {
  print "truth,description"
  count = split("1 |SQ *|SQ |SQ|A|#1|A 1 |*| |é|CLOVER |123 A ", repeated, "|")
  for (i = 1; i <= count; i++) {
    for (text = repeated[i]; length(text) < 1000000; ) text = text text
    print ",X" text "OBBBBIA\n," text
  }

  # A listed name comes after a megabyte of prefixes, which are all looked at again.
  for (text = "SQ *"; length(text) < 1000000; ) text = text text
  print "p0," text "THE BBBB COMP #1 OBBBBIA"
  print "lab," text "CLOVER FOOD LA #1 OBBBBIA"

  # A megabyte of numbers, or of words, comes between a listed name and its town.
  count = split("1 |5TH |HWY 101 ", repeated, "|")
  for (i = 1; i <= count; i++) {
    for (text = repeated[i]; length(text) < 1000000; ) text = text text
    print "p0,THE BBBB COMP #1 " text "OBBBBIA"
    print "lab,CLOVER FOOD LA *1 MAIN ST " text "OBBBBIA"
  }
}' > long
start=$(date +%s)
check long
echo "the long descriptions took $(( $(date +%s) - start )) s"

# Each partner's purchase, as a source of each kind would send it.
printf 'source,kind,size\nname,name,12\ncodes,codes,2\nwhole,whole,19\n' > layouts
awk -F, '
  NR == 1 { print "truth,description,source" }
  NR > 2 {
    print $1 "," substr($2, 1, 12) "UNLISTED WA,name"
    print $1 "," $2 " OBBBBIA WA 98101,codes"
    print $1 "," $2 " OB,whole"
  }' partners > mixed
check mixed --layouts layouts

# A megabyte of codes joins the long descriptions, whose fields are full or nearly so.
awk 'BEGIN { for (text = " US"; length(text) < 1000000; ) text = text text; print ",X" text }' >> long
grep -e '^truth' -e '^,X' long > unmatched
start=$(date +%s)
for layout in name,999999 codes,500000 whole,22; do
  printf 'source,kind,size\n,%s\n' $layout > layouts
  check unmatched --layouts layouts
done
echo "under layouts, they took $(( $(date +%s) - start )) s"

# Every partner is a chain, and has an outlet without a layout and under each kind.
sed '1s/$/,outlets/; 2,$s/$/,yes/' partners > chains
mv chains partners
printf 'source,kind,size\nname,name,24\ncodes,codes,2\nwhole,whole,24\n' > layouts
awk -F, '
  NR == 1 { print "truth,description,source" }
  NR > 2 {
    print $1 ",SQ *" $2 " AIRPORT #12 OBBBBIA,"
    print $1 "," $2 " AIRPORTUNLISTED WA,name"
    print $1 "," $2 " AIRPORT OBBBBIA WA US,codes"
    print $1 "," $2 " AIRPORT,whole"
  }' partners > outlets

# An outlet's name takes a megabyte, or comes after a megabyte of prefixes, as a code may seem to.
awk 'BEGIN {
  count = split("A |1 A |SQ |é ", repeated, "|")
  for (i = 1; i <= count; i++) {
    for (text = repeated[i]; length(text) < 1000000; ) text = text text
    print "p0,THE BBBB COMPANY AIRPORT " text "OBBBBIA,"
  }

  for (text = "SQ *"; length(text) < 1000000; ) text = text text
  print "p0," text "THE BBBB COMPANY AIRPORT WA US,codes"
  print "," text " SQ SQ,codes"
}' >> outlets
start=$(date +%s)
check outlets --layouts layouts
echo "the outlets took $(( $(date +%s) - start )) s"

# Every chain has a look-alike, which stops its outlets that begin alike and is stopped by it.
awk -F, 'NR == 1 { print "id,name" } NR > 2 { print "m" $1 "," $2 " BEACH CAFE" }' partners > others
echo "THE BBBB COMPANY PAY *" >> prefixes
awk -F, '
  NR == 1 { print "truth,description" }
  NR > 2 {
    print $1 "," $2 " BAY RD OBBBBIA"
    print "," $2 " BEACH CAF PISMO"
    print "," $2 " BEACH OBBBBIA"
  }' partners > alike

# A megabyte is the word after a chain's name, a number after a *, or the prefixes before a rival.
awk 'BEGIN {
  for (text = "A"; length(text) < 1000000; ) text = text text
  print "p0,THE BBBB COMPANY B" text
  print ",THE BBBB COMPANY BEACH CAFE" text
  print ",THE BBBB COMPANY PAY" text
  for (text = "1-"; length(text) < 1000000; ) text = text text
  print "p0,THE BBBB COMPANY *" text "1 CA 94103"
  for (text = "SQ *"; length(text) < 1000000; ) text = text text
  print "," text "THE BBBB COMPANY B"
}' >> alike
start=$(date +%s)
check alike --others others
[ "$(grep -c ',ambiguous,' out)" -eq 100002 ]
echo "the look-alikes took $(( $(date +%s) - start )) s"
