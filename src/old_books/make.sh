# Saves books that a build has written, with what it prints for them, for old_books.tests to open:
#
#     sh make.sh PROGRAM PREFIX
#
# Add a set whenever a release saves something new. Never make an old set again: ships still have
# books like it.
set -eu
program=$1
prefix=$2

enter() { "$program" "$book" "$@" > /dev/null; }

# Each kind of entry, with shares that have to be rounded.
voyage() {
  enter uptake 1P 200003kg --place Santos --at 2026-12-20T08:00:00-03:00 --late
  enter uptake 1P 100001kg --place Santos --generator
  enter exchange 1P --lat -10.5 --lon -30.000001 --depth 4200 --amount 77777kg
  enter transfer 1P 1S 100t
  enter discharge 1S 33335kg --place 'São Tomé'
  enter transfer 1S 1P 12345kg
  enter exchange 1S --lat 47.25 --lon 8 --depth 300
  enter discharge 1S 1.5t --place Hull
}

# Entries that are accepted today, and that a stricter rule might not accept.
oddities() {
  enter transfer 1P 1S 1kg                                      # It moves nothing.
  enter exchange 1P --lat 0 --lon 0 --depth 1 --amount 2kg      # It's shallow, and tiny.
  enter exchange 1S --lat -90 --lon 180 --depth 9223372036854775807
  enter uptake 1S 1kg --place 上海 --at 0000-01-01T00:00:00Z --late
  enter add-tank 1p 1kg                                         # Only its case differs from 1P.
  enter uptake 1p 1kg --place Santos                            # It fills the tank.
  enter discharge 1p 1kg --place Santos                         # It empties the tank.
  enter add-tank 'Huge A' 1000000000000000t
  enter add-tank 'Huge B' 1000000000000000t
  enter uptake 'Huge A' 999999999999999999kg --place Santos
  enter uptake 'Huge A' 1kg --place Santos --generator
  enter transfer 'Huge A' 'Huge B' 999999999999999999kg
}

start() {
  book=$prefix-$1
  mkdir "$book"
  enter add-tank 1P 900t
  enter add-tank 1S 900t
}

finish() {
  "$program" "$book" book > "$book/book.txt"
  "$program" "$book" soundings > "$book/soundings.txt"
}

start short
voyage
finish

# A recovery copies the log to its second file. One follows about one entry in 25.
start recovered
voyage
oddities
until grep -q Santos "$book/ballast.1"; do enter transfer 1P 1S 1001kg; done
voyage
finish

# The long name makes a checkpoint due, so the second voyage comes after it.
start checkpointed
voyage
oddities
enter uptake 1S 1kg --place "$(printf '%17000s' '' | tr ' ' x)"
voyage
finish

# Takes the number of the line before a voyage, which has eight entries.
mends() {
  enter strike $(($1 + 7)) --reason 'never done'
  enter uptake 1P 200005kg --place Santos --corrects $(($1 + 1)) --reason 'misread gauge'
  enter discharge 1S 1t --place Hull --corrects $(($1 + 8)) --reason date --at "$(date -u +%FT%TZ)"
  enter add-tank 2P 1t
  enter add-tank 2P 2t --corrects $(($1 + 12)) --reason 'wrong plan'
  enter strike $(($1 + 13)) --reason 'not a ballast tank'
}

# Strikes and corrections of each sort, both in a checkpoint and after it.
start struck
voyage
mends 2
enter uptake 1S 1kg --place "$(printf '%17000s' '' | tr ' ' x)"
voyage
mends 17
finish

# Takes the number of the line before its five entries, and the month that they were done in.
shoals() {
  here='--lat -24 --lon -46.3'
  enter uptake 1P 200003kg --place Santos --at "$2-03T08:00:00Z"
  enter exchange 1P $here --depth 4200 --amount 77777kg --at "$2-04T08:00:00Z"
  enter exchange 1P $here --depth 12 --at "$2-06T08:00:00Z"
  enter exchange 1P $here --depth 199 --amount 33335kg --at "$2-05T08:00:00Z" --late
  enter exchange 1P $here --depth 42 --amount 77777kg --corrects $(($1 + 2)) --reason 'misread depth'
}

# Shallow exchanges, on time, late and as corrections, both in a checkpoint and after it.
start shallow
shoals 2 2026-12
enter uptake 1S 1kg --place "$(printf '%17000s' '' | tr ' ' x)"
shoals 8 2027-01
finish

# Entries that are cut for their water, to nothing and for their room, either side of a checkpoint.
start cut
enter uptake 1P 300t --place Santos
enter exchange 1P --lat -10.5 --lon -30 --depth 4200 --amount 300t
enter transfer 1P 1S 10kg
enter discharge 1S 10kg --place Hull
enter uptake 1P 299990kg --place Santos --corrects 3 --reason 'misread gauge'
enter strike 5 --reason 'never done'
enter add-tank 2P 1t
enter uptake 2P 1t --place "$(printf '%17000s' '' | tr ' ' x)"
enter add-tank 2P 990kg --corrects 9 --reason 'wrong plan'
finish
