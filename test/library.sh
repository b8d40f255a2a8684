#!/bin/sh
# Adds the library to a new project, and uses it from there.
set -e

project=$(dirname "$0")/..
stet new caller tool empty
cd caller
stet add "$project/src" relief/clearance

# Makes one of this project's programs the caller's own, which imports the added package.
adopt() {
  sed -E 's#^import (/src|\.)/clearance#import relief/clearance#
          s#^import (/src|\.)/#import relief/clearance/#' "$project/$1" > src/main.stet
  stet needs src/main.stet --fix
  stet build --dev -o caller
}

adopt demo/library.stet
./caller > answer.txt
printf 'cross alone\nto cross normally, remove 2000 kg\n' | diff - answer.txt

# A caller can do all that the command does, so nothing that it needs is private.
adopt src/main.stet
./caller "$project/demo/plan.json" > report.txt || [ $? = 1 ]
diff "$project/demo/report.txt" report.txt
./caller "$project/demo/plan.json" --reload alone > sheet.txt
diff "$project/demo/sheet.txt" sheet.txt
