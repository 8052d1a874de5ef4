# The words that the cases of test/season.sh are written in. It needs build.sh.

# The table's columns, from left to right.
columns='timer clear warm mean_celsius kwh electricity_eur rinses tap_liters tap_eur net_liters net_eur'

# A case that changes the pool or the weather edits a copy of hosts/c here, as an owner would edit the original.
own=$work/own

# ---- Setting a case up ----

# begin NAME starts a case, from the farmhouse and the made-up summer.
begin() {
  case_name=$1 last_run='nothing yet'
  rm -rf "$own"
  : >"$work/stdout"
  : >"$work/stderr"
}

fail() {
  printf 'season.sh: %s: %s\nIt ran %s, which printed:\n' "$case_name" "$1" "$last_run" >&2
  cat "$work/stdout" "$work/stderr" >&2
  exit 1
}

# edit FILE PATTERN REPLACEMENT
edit() {
  [ -d "$own" ] || cp -R hosts/c "$own"
  expect_equal "the number of places in $1 that match $2" "$(grep -o "$2" "$own/$1" | grep -c .)" 1
  sed "s/$2/$3/" "$own/$1" >"$work/edited"
  mv "$work/edited" "$own/$1"
  rm -f "$own/program"
}

# pool FIELD=VALUE... sets those fields of farmhouse.h.
pool() {
  for setting; do
    field=${setting%%=*} value=${setting#*=}
    case $field in
      dust.*) edit farmhouse.h 'first_of_may = {' "&.$field = $value, " ;; # farmhouse.h leaves these out.
      *) edit farmhouse.h "\.$field = [^,}]*" ".$field = $value" ;;
    esac
  done
}

# weather_when CONDITION FIELD=VALUE sets that reading whenever a C condition on `day` and `hour` holds.
weather_when() {
  edit summer.h "\.${2%%=*} = " "&($(echo "$1" | sed 's/&/\\\&/g')) ? ${2#*=} : "
}

build_own() {
  last_run=cc
  : >"$work/stdout"
  compile "$own/season.c" "$own/program" 2>"$work/stderr"
}

# season_exits STATUS TIMER... runs the program on the case's pool and weather.
season_exits() {
  expected_status=$1 status=0 built=$work/season
  shift
  if [ -d "$own" ]; then
    built=$own/program
    [ -f "$built" ] || build_own || fail "it didn't build"
  fi

  last_run="season $*"
  "$built" "$@" >"$work/stdout" 2>"$work/stderr" || status=$?
  expect_equal 'the exit status' "$status" "$expected_status"
}

season() { season_exits 0 "$@"; }

# ---- Reading what it printed ----

output() { cat "$work/stdout"; }

# figure COLUMN prints that figure of the first row.
figure() {
  awk -v columns="$columns" -v name="$1" \
    'NR == 3 { for (i = split(columns, names); i > 0; i--) if (names[i] == name) print $i }' "$work/stdout"
}

# Prints all that's said of a single timer, but its name.
results() { sed '1,2d; 3s/^[^ ]* *//' "$work/stdout"; }

# ---- Checking it ----

# expect_equal WHAT ACTUAL EXPECTED
expect_equal() {
  [ "$2" = "$3" ] || fail "expected $1 to be '$3', but got '$2'"
}

# expect_row COLUMN=FIGURE...
expect_row() {
  for pair; do expect_equal "${pair%%=*}" "$(figure "${pair%%=*}")" "${pair#*=}"; done
}

# expect_above COLUMN LIMIT and expect_below COLUMN LIMIT are for whole numbers.
expect_above() { [ "$(figure "$1")" -gt "$2" ] || fail "expected $1 to be above $2, but got '$(figure "$1")'"; }
expect_below() { [ "$(figure "$1")" -lt "$2" ] || fail "expected $1 to be below $2, but got '$(figure "$1")'"; }

# expect_lines LINE... expects just those under the only row, in that order.
expect_lines() { expect_equal 'the lines under the row' "$(output | sed 1,3d)" "$(printf '  %s\n' "$@")"; }
expect_no_lines() { expect_equal 'the number of lines under the row' "$(($(output | wc -l) - 3))" 0; }

# expect_alike TIMER TIMER
expect_alike() {
  season "$1"
  first_results=$(results)
  season "$2"
  expect_equal "the results, as for $1," "$(results)" "$first_results"
}

expect_in_error() { grep -qF -- "$1" "$work/stderr" || fail "expected standard error to have '$1'"; }

# expect_out_of_range MESSAGE expects the heading, no row, and that refusal.
expect_out_of_range() {
  season_exits 1 10-18
  expect_equal 'the output' "$(output)" "$("$work/season" 10-18 | sed 3,\$d)"
  expect_equal 'standard error' "$(cat "$work/stderr")" "$1"
}

# expect_build_error TEXT
expect_build_error() {
  if build_own; then fail "expected cc to refuse '$1'"; fi
  expect_in_error "$1"
}
