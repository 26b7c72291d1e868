#!/bin/sh
# Adds an export that reaches sealed complaints to a copy of the project, and fails unless the
# compiler refuses it for that reason.
project=$(cd "$(dirname "$0")/.." && pwd) || exit
work=$(mktemp -d) || exit
trap 'rm -rf "$work"' EXIT
cd "$project" && cp -R package.stet saved share site src test "$work" && cd "$work" || exit
status=0

# Takes the file to add to and the function that's off limits, and reads the code to add.
expect_refused() {
  cat >> "src/$1"
  if stet check src/main.stet > report 2>&1 || ! grep -Eq "(over-limits|other-route): .*$2" report; then
    echo "An export in $1 isn't refused for using $2:"
    cat report
    status=1
  fi
  cp "$project/src/$1" src/
}

expect_refused complaints.stet complaints.mine <<'END'
export mutation tally(user: User, edit db: State, edit tx: Tx) {
  count = mine(user, db, tx.now).size
  db.names.put(user.id, "{count} complaints")
}
END

exit $status
