#!/bin/sh
# Runs the built program, $PROGRAM, on far more than a small insurer writes in a month.
set -eu

cat > curves.csv <<END
curve,jan,feb,mar,apr,may,jun,jul,aug,sep,oct,nov,dec
boat,0,0,200,600,1400,2000,2200,2000,1100,400,100,0
END

awk 'BEGIN {
  print "phrase,kind,curve"
  for (i = 0; i < 10000; i++) print "class " i " vessel,risk,boat"
  print "vessel,risk,uniform"
}' > phrases.csv

# A third of the policies match, a third are negated and a third match nothing. Then come one with
# a description of 3 MB, and one that runs to the end of the calendar. In the long description,
# only the last "vessel" stands alone, and so disagrees.
awk 'BEGIN {
  print "policy,line,start,months,premium,description"
  for (i = 0; i < 90000; i++) {
    text = i % 3 == 2 ? "Corner bakery" : "Class " i % 10000 " vessel" (i % 3 ? " used year-round" : "")
    printf "P%d,Line %d,2027-%02d-15,12,1000.01,%s. Inspected and in good order\n", i, i % 7, i % 12 + 1, text
  }
  printf "wordy,Line 0,2027-01-01,12,0.01,"
  for (i = 0; i < 200000; i++) printf "class 1 vessel "
  print "and one more vessel"
  print "long,Line 0,2027-01-01,95676,1234567.89,Class 1 vessel"
}' > policies.csv
written_cents=$((90000 * 100001 + 1 + 123456789))

seasonal() { "$PROGRAM" --curves curves.csv --phrases phrases.csv "$@"; }
run() { seasonal "$@" policies.csv > out; }

expect() {
  [ "$2" = "$3" ] || { echo "$1: expected $3, but got $2" >&2; exit 1; }
}

# expect_exit WHAT CODE COMMAND... runs the command, and leaves its message in err.
expect_exit() {
  what=$1 wanted=$2 code=0
  shift 2
  "$@" 2> err || code=$?
  expect "exit code for $what" "$code" "$wanted"
}

# expect_mistake WHAT PLACE COMMAND... expects the command to name a mistake at that file and line.
expect_mistake() {
  what=$1 place=$2
  shift 2
  expect_exit "$what" 1 "$@"
  expect "place of $what" "$(cut -d: -f2,3 err)" " $place"
}

last_column_cents() {
  awk -F, 'NR > 1 { sub(/\./, "", $NF); cents += $NF } END { printf "%.0f", cents }' out
}

run
expect "overridden policies" "$(grep -c overrides out)" 30000

run --csv policies
expect "boat policies" "$(grep -c ,boat, out)" 30002

run --csv review
expect "policies for review" "$(grep -c 'no phrase matched' out)" 30000
expect "policies that disagree" "$(grep 'also matches' out | cut -d, -f1,2)" "wordy,also matches vessel"

run --csv schedule
expect "cents in the schedule" "$(last_column_cents)" "$written_cents"

run --csv totals
expect "cents in the totals" "$(last_column_cents)" "$written_cents"

# Every other policy is set to boat by hand, which the negated third of them can't be.
awk 'NR == 1 { print $0 ",curve"; next } { print $0 (NR % 2 ? ",boat" : ",") }' policies.csv > reviewed.csv
reviewed() { seasonal "$@" reviewed.csv > out; }

reviewed --csv policies
expect "policies set by hand" "$(grep -c ',boat,,set by hand' out)" 30001
expect "policies still overridden" "$(grep -c ',uniform,year-round,overrides' out)" 30000

reviewed --csv review
expect "policies still for review" "$(grep -c 'no phrase matched' out)" 15000
expect "curves that were overridden" "$(grep -c 'boat is set by hand but overridden' out)" 15000

reviewed --csv totals
expect "cents in the totals, with curves set by hand" "$(last_column_cents)" "$written_cents"

# Each of the 90,000 gets two endorsements. Every other one is canceled in its first month, for a
# full refund. The long policy is endorsed twenty times, and a second file has one more policy.
awk 'BEGIN {
  print "policy,date,kind,premium"
  for (i = 89999; i >= 0; i--) {
    date = sprintf("2027-%02d-20", i % 12 + 1)
    if (i % 2) print "P" i "," date ",cancellation,"
    print "P" i "," date ",endorsement,10.00"
    print "P" i "," date ",endorsement,-0.01"
  }
  for (year = 2030; year < 2050; year++) print "long," year "-06-01,endorsement,1000.00"
}' > changes.csv
printf 'policy,line,start,months,premium,description\nlate,Line 7,2028-01-01,12,5.00,\n' > late.csv
net_cents=$((45000 * 101000 + 1 + 123456789 + 20 * 100000 + 500))

close() { run --changes changes.csv "$@" late.csv; }

close --csv schedule
expect "cents in the schedule, with changes" "$(last_column_cents)" "$net_cents"

close --csv totals
expect "cents in the totals, with changes" "$(last_column_cents)" "$net_cents"
earned_in_2027=$(awk -F, '$2 == 2027 { sub(/\./, "", $NF); sum += $NF } END { printf "%.0f", sum }' out)

close --as-of 2027-12 --csv reserve
expect "cents in reserve" "$(last_column_cents)" $((net_cents - 20 * 100000 - 500 - earned_in_2027))

close --as-of 9999-12
expect "the last reserve" "$(tail -n 1 out | awk '{ print $1, $2, $NF }')" "All lines 0.00"

# The same changes give the same report from 500 files, with each policy's rows in different ones.
mv out whole
awk 'NR == 1 { header = $0; next }
  { rows[NR % 500] = rows[NR % 500] "\n" $0 }
  END { for (i = 0; i < 500; i++) { name = "part" i ".csv"; print header rows[i] > name; close(name) } }
' changes.csv
run $(printf -- '--changes %s ' part*.csv) --as-of 9999-12 late.csv
cmp whole out

# Every policy that's still running is refunded a cent too much, and the first of those rows is named.
awk 'BEGIN {
  print "policy,date,kind,premium"
  for (i = 89998; i >= 0; i -= 2) printf "P%d,2027-%02d-20,cancellation,-1010.01\n", i, i % 12 + 1
}' > slips.csv
expect_mistake "refunds that are too large" "slips.csv: line 2" close --changes slips.csv

# Likewise if each of them is endorsed to a cent below zero.
sed 's/cancellation,-1010.01/endorsement,-1010.01/' slips.csv > lowered.csv
expect_mistake "endorsements below zero" "lowered.csv: line 2" close --changes lowered.csv

# Two stray quotes put nearly all the policies in one cell.
sed -e '3s/,Class/,"Class/' -e '$s/$/"/' policies.csv > stray.csv
expect_mistake "a stray quote" "stray.csv: line 3" seasonal stray.csv
expect "messages about a stray quote" "$(grep -c 'stray quote' err)" 1

# A report that couldn't be written mustn't look like a success.
if [ -w /dev/full ]; then
  expect_exit "a full disk" 3 seasonal policies.csv > /dev/full
fi
