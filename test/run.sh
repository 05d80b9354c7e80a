#!/bin/sh
# Tests the output and exit codes of the built program, $PROGRAM. It runs in an empty folder.
set -eu
export XDG_STATE_HOME="$PWD/state"

# Runs a command, saves what it prints in the files out and err, and checks its exit code.
expect_exit() {
  expected_code=$1
  shift
  code=0
  "$@" > out 2> err || code=$?
  if [ "$code" != "$expected_code" ]; then
    echo "$*: expected exit code $expected_code, but got $code: $(cat err)"
    exit 1
  fi
}

expect_text() {
  grep -qF -- "$2" "$1" || { echo "expected '$2' in $1, but got: $(cat "$1")"; exit 1; }
}

mkdir data
cat > data/crude_H26.csv <<END
date,open,high,low,close,volume,expiry
2026-02-12,70.5,72,70,71.25,800,2026-02-20
2026-02-13,71,72,70,71,400,2026-02-20
END
cat > data/crude_J26.csv <<END
date,open,high,low,close,volume,expiry
2026-02-13,72,73,71,72.75,700,2026-03-20
2026-02-16,72,73,70,71,950,2026-03-20
END
cat > expected <<END
date,open,high,low,close,volume,contract,adjustment
2026-02-12,72.25,73.75,71.75,73,800,crude_H26,1.75
2026-02-13,72.75,73.75,71.75,72.75,400,crude_H26,1.75
2026-02-16,72,73,70,71,950,crude_J26,0
END

echo 'roll crude 5' | expect_exit 0 "$PROGRAM" data
expect_text out '2026-02-13  crude_H26  crude_J26  volume'
diff expected continuous/crude-5d.csv

# The folder for series can be new, and can be inside the folder of contracts.
echo 'roll crude 5' | expect_exit 0 "$PROGRAM" data --out data/new/series
diff expected data/new/series/crude-5d.csv

# A link in the place of a series can't lead a write to a contract's file.
cp data/crude_H26.csv original
ln -s ../data/crude_H26.csv continuous/crude-4d.csv
echo 'roll crude 4' | expect_exit 1 "$PROGRAM" data
diff original data/crude_H26.csv

# Nor can a link to the folder of contracts pass for another folder.
ln -s data alias
echo 'roll crude 5' | expect_exit 2 "$PROGRAM" data --out alias
expect_text err "can't be written among the contracts"

echo history | expect_exit 0 "$PROGRAM" data
expect_text out '2  roll crude 4'

# A contract that can't be read stops its root, and is never passed over.
ln -s ../original data/crude_K26.csv
echo 'roll crude 5' | expect_exit 1 "$PROGRAM" data
expect_text err 'crude_K26.csv": access is denied'
rm data/crude_K26.csv
printf 'caf\351\n' > data/crude_K26.csv
echo 'roll crude 5' | expect_exit 1 "$PROGRAM" data
expect_text err "it isn't UTF-8 text"
diff expected continuous/crude-5d.csv

# A contract that's kept under a series' name, with a link to it, isn't replaced.
mkdir -p d/s
cp data/crude_J26.csv d
cp original d/s/crude-5d.csv
ln -s s/crude-5d.csv d/crude_H26.csv
echo 'roll crude 5' | expect_exit 1 "$PROGRAM" d --out d/s
expect_text err crude_H26.csv
diff original d/crude_H26.csv

expect_exit 2 "$PROGRAM" missing
expect_text err 'no such file or folder'

expect_exit 0 "$PROGRAM" --help
expect_text out usage
