#!/bin/sh
# Adds an export that reaches sealed complaints to a copy of the project, and fails unless the
# compiler refuses it for that reason.
project=$(cd "$(dirname "$0")/.." && pwd) || exit
work=$(mktemp -d) || exit
trap 'rm -rf "$work"' EXIT
cd "$project" && cp -R package.stet saved share site src test "$work" && cd "$work" || exit
status=0

# Takes the file to add to and the function that's off limits, and reads the code to add.
expect_refused() {
  cat >> "src/$1"
  if stet check src/main.stet > report 2>&1 || ! grep -Eq "(over-limits|other-route): .*$2" report; then
    echo "An export in $1 isn't refused for using $2:"
    cat report
    status=1
  fi
  cp "$project/src/$1" src/
}

expect_refused complaints.stet complaints.mine <<'END'
export mutation tally(user: User, edit db: State, edit tx: Tx) {
  count = mine(user, db, tx.now).size
  db.names.put(user.id, "{count} complaints")
}
END

# The same, in a transaction that the export doesn't call itself.
expect_refused complaints.stet complaints.mine <<'END'
data Tally {}
Tally is backend.Change {
  fn save(self, user: User, edit db: State, edit tx: Tx) {
    db.names.put(user.id, "{mine(user, db, tx.now).size} complaints")
  }
}
export mutation tally(_: User) -> backend.After<Tally, ()> { backend.After(Tally {}) }
END

# The same, with `mine` held as a value.
expect_refused complaints.stet complaints.mine <<'END'
export mutation tally(user: User, edit db: State, edit tx: Tx) {
  list_of = mine
  db.names.put(user.id, "{list_of(user, db, tx.now).size} complaints")
}
END

# What each of these returns, or whether it's refused, depends on a sealed complaint.
expect_refused complaints.stet complaints.file <<'END'
export mutation probe(user: User, edit db: State, edit tx: Tx, phone: Phone, details: Details) {
  found = file(user, edit db, edit tx, :listed(phone), :unpaid_balance, details)
  db.names.put(user.id, "In match {found else 0}")
}
END

expect_refused complaints.stet complaints.amend <<'END'
export mutation probe(user: User, edit db: State, edit tx: Tx, change: Edit<Details>) -> Details {
  details = amend(user, edit db, edit tx, 1, change)
  db.names.put(user.id, "Sealed: {details.route}")
  details
}
END

expect_refused complaints.stet complaints.withdraw <<'END'
export mutation probe(user: User, edit db: State, seen: Seen<Details>) {
  withdraw(user, edit db, 1, seen)
  db.names.put(user.id, "Withdrew one")
}
END

expect_refused people.stet people.set_disabled <<'END'
export mutation probe(staff: Staff, edit db: State, edit tx: Tx, id: Text) -> Int {
  var trial = copy db
  set_disabled(staff, edit trial, edit tx, id, false)
  trial.matches.size()
}
END

# These go round the five exports.
expect_refused complaints.stet own_envelope <<'END'
export query tally(user: User, db: State) -> Int { access.own_envelope(db, user).complaints.size }
END

expect_refused people.stet sealed <<'END'
export query tally(_: Staff, db: State) -> Int { db.sealed().size() }
END

exit $status
