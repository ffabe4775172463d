# What the scripts share. It has no #! line, so it isn't run as one of them.

skip_without_strace() {
  strace -o /dev/null true || { echo "it needs strace" > "$SKIP_FILE"; exit 0; }
}

# make_college COUNT: makes an inbox, and a catalog in which d1 has unit U1, d2 has U2, and so on.
make_college() {
  mkdir -p inbox
  seq "$1" | sed 's/.*/U& d&/' > catalog
}

# deliver NUMBER...: each of those departments has a whole file.
deliver() {
  for i in "$@"; do printf 'unit U%s Title\nend\n' "$i" > "inbox/d$i.outline"; done
}

# make_whole_college COUNT: every department has a whole file.
make_whole_college() {
  make_college "$1"
  deliver $(seq "$1")
}

# make_linked_college COUNT FILE: every department's file is that one, so that each rewrite of it
# meets many reads.
make_linked_college() {
  make_college "$1"
  for i in $(seq "$1"); do ln "$2" "inbox/d$i.outline"; done
}

# expect_printed COUNT PATTERN: so many lines of the file `printed` match.
expect_printed() { test "$(grep -c "$2" printed)" = "$1"; }
