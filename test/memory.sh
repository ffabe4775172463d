#!/bin/sh
# Gives the built program, $PROGRAM, files that take many times their size in memory. Whatever their
# size, they may only cost their own units. It runs in an empty folder.
set -e
export STET_MEMORY=256M

# outline SHAPE BYTES: prints a file of that shape, and of nearly that size.
outline() {
  LC_ALL=C awk -v shape="$1" -v bytes=$(($2 - 64)) '
    # The shortest codes there are, each different.
    function code(n) { return (n < 52 ? "" : code(int(n / 52))) substr(letters, n % 52 + 1, 1) }
    function put(text) { printf "%s", text; size += length(text) }
    BEGIN {
      letters = "abcdefghijklmnopqrstuvwxyzABCDEFGHIJKLMNOPQRSTUVWXYZ"
      if (shape == "junk") while (size < bytes) put("x\n")
      if (shape == "strays") while (size < bytes) put("unit " code(n++) " t\n")
      if (shape == "title") for (put("unit MATH1"); size < bytes;) put(" t")
      if (shape == "unmet") for (put("unit MATH1 t\nrequires"); size < bytes;) put(" " code(n++))
      if (shape == "options") {
        for (put("unit MATH1 t\nrequires a"); size < bytes;) put(" or x" code(n++))
      }
      if (shape == "choices") {
        for (put("unit MATH1 t"); size < bytes;) put("\nrequires a or x" code(n++))
      }
      if (shape == "bad_code") {
        for (put("unit MATH1 t\nrequires"); size < bytes;) put(" a")
        put("?")
      }
      if (shape == "twice") {
        long = "x"
        while (length(long) < bytes) long = long long
        for (i = 0; i < 2; i++) print "unit", substr(long, 1, bytes / 2), "t"
      }
      print "\nend"
    }'
}

# try_size SHAPE BYTES DEPARTMENT...: each of those departments delivers such a file.
try_size() {
  rm -rf inbox out
  mkdir inbox
  printf 'unit ART1 Drawing\nend\n' > inbox/art.outline
  outline "$1" "$2" > file
  label="$1 of $2 bytes"
  shift 2
  for department in "$@"; do ln file "inbox/$department.outline"; done

  code=0
  "$PROGRAM" catalog inbox out --deadline 0s > printed 2> log || code=$?
  test $code = 1 || { echo "$label: exit code $code"; head -n 1 log; exit 1; }
  grep -qx 'unit ART1 Drawing' out/accepted.outline

  # The report is made in memory too, but STET_MEMORY doesn't stop that.
  report=$(wc -c < out/report.txt)
  test "$report" -lt $((32 << 20)) || { echo "$label: a report of $report bytes"; exit 1; }
}

# Math has many units, since a failed file's cause is given for each.
others='d1 d2 d3 d4 d5 d6 d7'
{
  echo 'ART1 art'
  seq 2000 | sed 's/.*/MATH& math/'
  for department in $others; do echo "X$department $department"; done
} > catalog

# The size doubles until the file is left unread. A file that fails is tried on every job at once.
for shape in junk bad_code twice strays title unmet options choices; do
  case $shape in
    junk | bad_code | twice) departments="math $others" ;;
    *) departments=math ;;
  esac

  bytes=65536
  while :; do
    try_size $shape $bytes $departments
    if grep -q 'too large' out/report.txt; then break; fi
    bytes=$((bytes * 2))
  done

  grep -qx "withdrawn MATH1: math.outline is unreadable (it's too large)" out/report.txt
done

# This one would fit in memory, but not once it was parsed.
try_size junk 20000000 math
grep -qx "withdrawn MATH1: math.outline is unreadable (it's too large)" out/report.txt

# Even with this little memory, there's room for a department that's far larger than any college's.
rm -rf inbox out
mkdir inbox
seq 5000 | sed 's/.*/MATH& math/' > catalog
{
  echo 'unit MATH1 Calculus'
  seq 2 5000 | sed 's/.*/unit MATH& Further Topics in the Analysis of Several Variables\n  requires MATH1/'
  echo end
} > inbox/math.outline
"$PROGRAM" catalog inbox out --deadline 0s > printed
cmp inbox/math.outline out/accepted.outline
