#!/bin/sh
# Runs the built program on far more than one farm's records.
set -eu

# Takes a text that the report has to have, and then any options.
check() {
  expected=$1
  shift
  code=0
  "$PROGRAM" names register census "$@" > out || code=$?
  [ "$code" = 1 ] || { echo "expected exit code 1, but got $code"; exit 1; }
  grep -qF -- "$expected" out || { echo "expected '$expected', but got: $(head -n 8 out)"; exit 1; }
}

# Checks that the groups cite this many census lines, and none of them twice.
expect_grouped_once() {
  awk '/^    census line/ { print $3 }' out > cited
  [ "$(wc -l < cited)" -eq "$1" ] && [ "$(sort -u cited | wc -l)" -eq "$1" ] ||
    { echo "expected $1 different census lines in the groups"; exit 1; }
}

# Checks that each cited line of the register has that id, and of the census that year, farm and age.
expect_true_citations() {
  awk '
    FILENAME == "register" { split($0, cell, ","); id[FNR] = "(" cell[1] ","; next }
    FILENAME == "census" { split($0, cell, ","); row[FNR] = cell[1] " " cell[2] " " cell[4]; next }
    /is probably/ && id[$6 + 0] != $3 { print "wrong register line: " $0; exit 1 }
    /^    census line/ && row[$3] != $4 " " $5 " " $6 " " $NF { print "wrong line: " $0; exit 1 }
  ' register census out
}

printf 'name,genitive,variants\nJón,Jóns,Joen\n' > names

# About all of Iceland in six censuses: 30,000 fathers and their sons. One son in 50 is two people.
awk 'BEGIN {
  print "id,name,father,mother" > "register"
  print "year,household,name,age,entry" > "census"
  for (n = 0; n < 30000; n++) {
    print "F" n ",Jón Jónsson,," > "register"
    print "S" n ",Jón Jónsson,F" n "," > "register"
    for (year = 1835; year <= 1860; year += 5) {
      born = (n % 50 == 0 && year > 1845) ? 1846 : 1830
      print year ",Farm " n ",Joen Joensen," year - 1800 ",F" n > "census"
      print year ",Farm " n ",Jón Jónsson," year - born ",S" n > "census"
    }
  }
}'
check 'Found 600 likely fused entries, 0 entries with other conflicts and 0 doubtful parents.'
expect_grouped_once 3600
expect_true_citations

# A ruling of each kind on every son. Only those who are two people aren't 20 in 1850.
awk 'BEGIN {
  print "ruling,entry,year,household,value"
  for (n = 0; n < 30000; n++) {
    print "age,S" n ",1850,Farm " n ",20\nname,S" n ",1840,Farm " n ",jón jónsson"
    print "twice,S" n ",1835,Farm " n ",\nfather,S" n ",,,F" n
  }
}' > rulings
check 'Applied 119,400 of 120,000 rulings.' --rulings rulings
[ "$(grep -c 'matches nothing' out)" -eq 600 ] || { echo "expected 600 stale rulings"; exit 1; }
expect_grouped_once 3600

# Everyone gets a middle name, spelled in several ways. One father in 50 has another in 1860.
printf 'Pétur,Péturs,Peder\n' >> names
awk -F, -v OFS=, '
  BEGIN { split("Pétur P. Peder [PÉTUR?] ? Pétur", spelled, " ") }
  NR > 1 {
    middle = ($1 == 1860 && $5 ~ /^F([0-9]*[05])?0$/) ? "Páll" : spelled[($1 - 1830) / 5]
    sub(" ", " " middle " ", $3)
  }
  { print }
' census > with_middle_names
mv with_middle_names census
check 'Found 600 likely fused entries, 600 entries with other conflicts and 0 doubtful parents.'
expect_grouped_once 3600

# Titles change none of that, and nor does the start of a variant that ends like a patronymic.
awk -F, -v OFS=, '
  BEGIN { split("séra |[Hr.] Sr. |", title, "|") }
  NR > 1 {
    sub(" P[.] ", " Pétur ", $3)
    sub(" Peder Jónsson", " Ped. Jóns son", $3)
    $3 = title[NR % 3 + 1] $3
  }
  { print }
' census > with_titles
mv with_titles census
check 'Found 600 likely fused entries, 600 entries with other conflicts and 0 doubtful parents.'
expect_grouped_once 3600

# One entry that has fused 300 men, each of whom is in ten censuses.
printf 'id,name,father,mother\nJ,Jón Jónsson,,\n' > register
awk 'BEGIN {
  print "year,household,name,age,entry"
  for (n = 0; n < 300; n++)
    for (year = 1835; year <= 1880; year += 5)
      print year ",Farm " n ",Jón Jónsson," year - (1790 + n % 40) ",J"
}' > census
check 'is probably 300 people.'
expect_grouped_once 3000
expect_true_citations

# The same men, each with a middle name of his own, which keeps his ten lines together.
awk -F, -v OFS=, 'NR > 1 { sub(" ", " M" substr($2, 6) "x ", $3) } { print }' census > with_middle_names
mv with_middle_names census
check 'is probably 300 people.'
expect_grouped_once 3000
[ "$(grep -c 'could also be' out)" -eq 0 ] || { echo "expected each line to fit one man"; exit 1; }

# One man in 3,000 lines of one household, with a ruling on each name. Only the last age is a slip.
awk 'BEGIN {
  print "year,household,name,age,entry" > "census"
  print "ruling,entry,year,household,value\ntwice,J,1835,Hóll," > "rulings"
  for (n = 0; n < 3000; n++) {
    print "1835,Hóll,Name" n "," (n < 2999 ? 30 : 35) ",J" > "census"
    print "name,J,1835,Hóll,Name" n > "rulings"
  }
}'
check 'Or the age on census line 3001 is a slip.' --rulings rulings

# 20,000 names, each spread over five rows that are far apart. Only the first man is misnamed.
awk 'BEGIN {
  print "name,genitive,variants" > "names"
  print "id,name,father,mother" > "register"
  print "year,household,name,age,entry\n1860,Farm 0,Jón,60,F0" > "census"
  for (row = 0; row < 5; row++)
    for (n = 0; n < 20000; n++) {
      print "Name" n ",Listed" n ",Name" n "-" row "nn" > "names"
      print 1840 + row ",Farm " n ",Name" n "-" row "nn," 40 + row ",F" n > "census"
      print 1840 + row ",Farm " n ",Jón Name" n "-" row "nsson," 10 + row ",S" n > "census"
    }
  for (n = 0; n < 20000; n++)
    print "F" n ",Name" n ",,\nS" n ",Jón Listed" n "son,F" n "," > "register"
}'
check 'Found 0 likely fused entries, 1 entry with other conflicts and 0 doubtful parents.'
