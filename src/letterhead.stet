// The union's letterhead, which says who has sent a letter and whom the broker should ring.
import calls { Edit, Seen }
import server/backend { Staff }
import ./rows
import ./state { State }

pub type Letterhead = rows.Letterhead

export query current(_: Staff, db: State) -> Letterhead? { db.office.letterhead }

// This fills it in or corrects it. A form that's left empty mustn't clear it.
export mutation save(_: Staff, edit db: State, change: Edit<Letterhead?>) -> Letterhead? {
  claim db.differs_only_in_office(old db)

  db.office.letterhead = change.over(db.office.letterhead)
    else fail calls.invalid("Enter the union's name.", field: "union_name")
  db.office.letterhead
}

export mutation clear(_: Staff, edit db: State, seen: Seen<Letterhead>) {
  claim db.differs_only_in_office(old db)

  seen.check_unchanged(db.office.letterhead else return)
  db.office.letterhead = none
}
