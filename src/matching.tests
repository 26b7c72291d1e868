import calls { Edit, Seen }
import tasks
import server/backend { fake_user }
import server/saved_state
import server/scenarios { TestClient, kill, start, wait }
import ../share/headings { Heading }
import ./complaints
import ./main { play, skip_to }
import ./matches
import ./people
import ./profile
import ./rows { Complaint, Details }
import ./state { seal, union_of }
import ./helpers/casts { complainant }
import ./helpers/replies { last_days, names_seen_by, statuses }
import ./helpers/steps { filing, let_in }
import ./helpers/users { enrolled, id_of, signed_in }
import ./helpers/values { day_of, deccan, details_by, report_by, sharma, truck_of }

test "the third owner opens all three complaints, which outlasts a restart" with scenarios {
  play(() => {
    (anil, bala) = (complainant("anil"), complainant("bala"))
    _ = anil.send(filing("anil", broker: deccan()))
    expect statuses(anil) == [:sealed, :sealed] and statuses(bala) == [:sealed]

    expect enrolled("chand").send(filing("chand")) == 1
    kill()
    start([])
    expect statuses(anil) == [:sealed, :matched(1)] and statuses(bala) == [:matched(1)]
  })
}

test "three owners who file within three days are matched, however long ago it happened"
    with scenarios {
  play(() => {
    (anil, bala) = (complainant("anil", "2026-09-02"), complainant("bala", "2026-11-15"))
    wait(48h)
    chand = complainant("chand", "2027-02-20")
    for owner in [copy anil, copy bala, copy chand] { expect statuses(owner) == [:matched(1)] }
    for viewer in [anil, bala, chand, signed_in("secretary")] {
      expect names_seen_by(viewer) == ["anil", "bala", "chand"]
    }
  })
}

test "a third owner is in time until midnight in India, six months after the others filed"
    with scenarios {
  play(() => {
    for name in ["anil", "bala"] {
      expect last_days(complainant(name, "2026-09-01")) == ["2027-09-01"]
    }

    is_in_time = each(true, false)
    (day, at) = if is_in_time { ("2027-09-01", "23:59") } else { ("2027-09-02", "00:01") }
    skip_to(day, at: at)
    _ = complainant("chand", day)
    all = ["anil", "bala", "chand"].flat_map(name => statuses(signed_in(name)))
    seen = signed_in("secretary").send(Server.matches.list()).map(it => it.owner_count)
    if is_in_time {
      expect all == [:matched(1), :matched(1), :matched(1)] and seen == [3]
    } else {
      expect all == [:lapsed, :lapsed, :sealed] and seen.is_empty()
    }
  })
}

test "a match can be joined for six months after its complaints were filed" with scenarios {
  play(() => {
    for name in ["anil", "bala", "chand"] { _ = complainant(name, "2026-09-02") }
    skip_to("2027-08-01")
    _ = complainant("dev", "2027-07-20")
    let_in("dev")
    four: List<Text> = ["anil", "bala", "chand", "dev"]
    for name in four { expect names_seen_by(signed_in(name)).sorted() == four }

    skip_to("2027-09-02")
    expect statuses(complainant("esha", "2027-07-20")) == [:sealed]
  })
}

test "one owner's three trucks are one voice" with scenarios {
  play(() => {
    anil = complainant("anil")
    for plate in ["GJ 12 AX 9000", "GJ 12 AX 9001"] {
      details = complaints.Details { ..details_by("anil"), truck: truck_of(plate) }
      anil.send(Server.profile.add_truck(details.truck))
      _ = anil.send(Server.complaints.file(:unlisted(sharma()), :unpaid_balance, details))
    }

    _ = complainant("bala")
    expect statuses(anil) == [:sealed, :sealed, :sealed]
    _ = complainant("chand")
    expect statuses(anil) == [:matched(1), :matched(1), :matched(1)]
  })
}

test "a complaint that has lapsed or been withdrawn isn't one of the three" with scenarios {
  play(() => {
    _ = complainant("anil")
    skip_to("2027-09-01")
    complainant("bala", "2027-08-10")
      .send(Server.complaints.withdraw(1, Seen.of(details_by("bala", "2027-08-10"))))
    chand = complainant("chand", "2027-08-10")
    skip_to("2027-09-02")
    _ = complainant("dev", "2027-08-10")
    expect statuses(chand) == [:sealed]
    _ = complainant("esha", "2027-08-10")
    expect statuses(chand) == [:matched(1)] and statuses(signed_in("anil")) == [:lapsed]
  })
}

test "a matched complaint can't be changed or withdrawn" with scenarios {
  play(() => {
    (anil, _, _) = (complainant("anil"), complainant("bala"), complainant("chand"))
    (filed, refusal) = (details_by("anil"), "That complaint has already been matched or withdrawn.")
    expect anil.send(Server.complaints.withdraw(1, Seen.of(filed))) fails e and e.message == refusal
    expect anil.send(Server.complaints.amend(1, Edit.of(filed, filed))) fails e
      and e.message == refusal
  })
}

test "a later complaint joins a match only while two other owners' still count" with scenarios {
  play(() => {
    _ = (complainant("anil"), complainant("bala"))
    skip_to("2027-09-01")
    chand = complainant("chand", "2027-08-10")
    skip_to("2027-09-02")
    dev = complainant("dev", "2027-08-10")
    _ = chand.send(filing("chand", "2027-08-10"))
    expect statuses(dev) == [:sealed] and statuses(chand) == [:sealed, :matched(1)]
    _ = complainant("esha", "2027-08-10")
    expect statuses(dev) == [:matched(1)]
    expect statuses(complainant("faiz", "2027-08-10")) == [:matched(1)]
  })
}

test "once all of a match has lapsed, three more owners make a new one" with scenarios {
  play(() => {
    for name in ["anil", "bala", "chand"] { _ = complainant(name) }
    skip_to("2027-09-02")
    for name in ["dev", "esha", "faiz"] { _ = complainant(name, "2027-08-10") }
    expect statuses(signed_in("dev")) == [:matched(2)]
  })
}

test "a suspended owner has no voice until they're restored" with scenarios {
  play(() => {
    (_, secretary) = (complainant("anil"), signed_in("secretary"))
    secretary.send(Server.people.set_disabled(id_of(secretary, "anil"), true))
    (bala, _) = (complainant("bala"), complainant("chand"))
    expect statuses(bala) == [:sealed]
    secretary.send(Server.people.set_disabled(id_of(secretary, "anil"), false))
    expect statuses(bala) == [:matched(1)]
  })
}

test "a lapsed complaint doesn't change the order of the matches that a restore opens"
    with scenarios {
  play(() => {
    first = enrolled("anil")
    if each(false, true) { _ = first.send(filing("anil", broker: deccan())) }
    skip_to("2027-09-02")
    secretary = signed_in("secretary")
    for name in ["anil", "bala", "chand"] {
      owner = if name == "anil" { signed_in(name) } else { enrolled(name) }
      _ = owner.send(filing(name, "2027-08-10"))
      _ = owner.send(filing(name, "2027-08-10", broker: deccan()))
      secretary.send(Server.people.set_disabled(id_of(secretary, "anil"), true))
    }

    secretary.send(Server.people.set_disabled(id_of(secretary, "anil"), false))
    expect secretary.send(Server.matches.list()).map(it => it.broker.name)
      == ["Deccan Freight", "Sharma Roadlines"]
  })
}

test "three owners are matched even if the server's clock is put back past midnight"
    with scenarios {
  play(() => {
    skip_to("2027-03-02", at: "00:02")
    (anil, bala) = (complainant("anil"), complainant("bala"))
    skip_to("2027-03-01", at: "23:58")
    chand = complainant("chand")
    expect statuses(anil) == [:sealed]
    _ = anil.send(Server.complaints.amend(1, Edit.of(details_by("anil"), details_by("anil"))))

    wait(3m)
    if each(false, true) {
      wait(59m)
    } else {
      kill()
      start([])
      wait(1s)
    }

    for owner in [anil, bala, chand] { expect statuses(owner) == [:matched(1)] }
  })
}

test "four owners who file at once end up in one match, where the last of them waits"
    with scenarios {
  play(() => {
    names = ["anil", "bala", "chand", "dev"]
    owners = names.map(name => enrolled(name))
    simulate(only: [], () => {
      _ = tasks.map_index(4, i => owners[i].post_call(filing(names[i])))
      for owner in owners { expect statuses(owner) == [:matched(1)] }
      expect owners.map(owner => names_seen_by(owner).size).sorted() == [1, 3, 3, 3]
    })
  })
}

test "a withdrawal that races the third complaint either wins or is refused" with scenarios {
  play(() => {
    (anil, bala, chand) = (complainant("anil"), complainant("bala"), enrolled("chand"))
    withdrawal = Server.complaints.withdraw(1, Seen.of(details_by("anil")))
    simulate(only: [], () => {
      replies = tasks.map_index(2, i => {
        if i == 0 { anil.post_call(withdrawal) } else { chand.post_call(filing("chand")) }
      })

      if replies[0].status() == 404 {
        expect statuses(anil) == [:matched(1)] and statuses(bala) == [:matched(1)]
      } else {
        expect statuses(anil).is_empty() and statuses(bala) == [:sealed]
      }
    })
  })
}

test "a match forms whole, and once, even if the server crashes or its disk fails" with scenarios {
  set_time_limit(5m)
  play(() => {
    (anil, bala, chand) = (complainant("anil"), complainant("bala"), enrolled("chand"))
    same_call = chand.with_header("idempotency-key", "third")
    _ = simulate(() => same_call.post_call(filing("chand")))
    _ = same_call.send(filing("chand"))
    for owner in [anil, bala, chand] { expect statuses(owner) == [:matched(1)] }
  })
}

// Each is by a new owner, on one of four days, in any order.
type Filings = List<u8> where it.size <= 7

test "owners who agree end up in one match, whichever way the clock has jumped" (days: Filings)
    with scenarios {
  set_time_limit(5m)
  play(() => {
    var owners = List<TestClient>()
    for i, day in days {
      skip_to("2027-03-0{2 + day % 4}")
      owners.push(complainant("owner{i}"))
      for owner in owners { expect statuses(owner) != [:lapsed] }
    }

    skip_to("2027-03-05")
    wait(61m)
    expected: complaints.Status = if owners.size < 3 { :sealed } else { :matched(1) }
    for owner in owners { expect statuses(owner) == [expected] }
  })
}

// Each complaint is an owner's, under a heading, and may have lapsed.
type Sealed = (Who, Heading, Bool)

// Returns the matches that form when each owner in turn is restored, in the order of their ids.
fn matches_from(all: [(Int, Sealed)]) -> List<Match> {
  var db = union_of(cast)
  var tx = saved_state.fake_tx("secretary", day_of("2027-03-01").start_of_day())
  for who, name in cast {
    own = all.filter(((_, sealed)) => sealed.0 == who).map(((number, (_, heading, has_lapsed))) => {
      filed = report_by(name, if has_lapsed { "2026-08-31" } else { "2027-03-01" }).complaint
      Complaint { ..filed, number, heading }
    })

    seal(edit db, name, own)
    _ = db.owners.update(name, owner => { owner.is_suspended = true })
  }

  for name in cast {
    _ = db.owners.update(name, owner => { owner.is_suspended = false })
    reconsider_owner(edit db, edit tx, name)
  }

  db.matches.all().map(row => unwrap(row.value()))
}

test "the matches are the same without the complaints that stay sealed" (drawn: List<Sealed>) {
  all = List.filled_by(drawn.size, i => (Int(i), drawn[i]))
  matches = matches_from(all)
  opened = matches.flat_map(it => it.entries.map(entry => entry.report.complaint.number))
  expect matches_from(all.filter(((number, _)) => opened.has(number))) == matches
}

// ## Against a plain model

const cast = ["anil", "bala", "chand", "dev"]

type Who = Int where 0 <= it <= 3
type Days = Int where 0 <= it <= 180

type Step =
  | file(Who, is_waiting: Bool, age: Days)
  | redate(which: u8, age: Days, is_age_at_filing: Bool)
  | pass(Days)
  | suspend(Who)
  | restore(Who)
  | let_all_in

// The model notes the day of filing for itself, and never looks at the day it happened.
data Modeled {
  owner_id: Text,
  number: Int,
  heading: Heading,
  details: Details,
  filed_on: Date,
  opened_on: Date? = none,
  formed_on: Date? = none,  // of its match
  is_waiting: Bool = false,
}

fn Modeled.last_day(self) -> Date { @filed_on.plus_months(6) else never }

fn Modeled.state_on(self, today: Date) -> Text {
  if @opened_on is not none {
    "matched"
  } else if today <= @last_day() {
    "sealed"
  } else {
    "lapsed"
  }
}

// The model has no envelopes or matches. After every step, it looks at every complaint afresh.
fn open_in_model(edit model: List<Modeled>, suspended: Set<Text>, today: Date) {
  for heading in Heading.all {
    var owners = Set<Text>(), positions = List<Int>()
    for i, it in model {
      if it.heading == heading and today <= it.last_day() and not suspended.has(it.owner_id) {
        owners.add(it.owner_id)
        positions.push(i)
      }
    }

    if owners.size < 3 { continue }
    open = model.filter(it => it.heading == heading and it.opened_on is not none)
    ongoing = open.first_where(it => today <= it.last_day())?.formed_on
    insiders = open.filter(it => it.formed_on == ongoing)
    for i in positions {
      edit joining = model[i]
      if joining.opened_on is not none { continue }
      joining.opened_on = today
      joining.formed_on = ongoing else today
      joining.is_waiting = insiders.first_where(it => it.owner_id == joining.owner_id)?.is_waiting
        else (ongoing is not none)
    }
  }
}

// Whether there was a day on which both were open and counting, and neither waits to be let in.
fn have_met(a: Modeled, b: Modeled) -> Bool {
  (some(a_opened), some(b_opened)) = (a.opened_on, b.opened_on) else return false
  if a.owner_id != b.owner_id and (a.is_waiting or b.is_waiting) { return false }
  a.heading == b.heading and max(a_opened, b_opened) <= min(a.last_day(), b.last_day())
}

// Compares the owner's own list, and the stories that they can read in matches.
fn expect_as_modeled(db: State, model: [Modeled], owner_id: Str, today: Date) {
  (user, own) = (fake_user(owner_id), model.filter(it => it.owner_id == owner_id))
  listed = complaints.mine(user, db, today.start_of_day()).reversed()
  expect listed.map(it => it.last_day) == own.map(it => it.last_day())
  expect listed.map(it => "{it.status.name}") == own.map(it => it.state_on(today))
  expect listed.map(it => (it.heading, it.details)) == own.map(it => (it.heading, it.details))

  voices = matches.list(user, db).flat_map(summary => matches.one(user, db, summary.id).voices)
  stories = voices.flat_map(voice => voice.accounts.map(account => account.details.story))
  met = model.filter(other => own.any(mine => have_met(mine, other)))
  expect stories.sorted() == met.map(it => it.details.story).sorted()
}

test "each owner sees what the model says, over any history" (steps: List<Step>) {
  set_time_limit(5m)
  var db = union_of(cast), today = day_of("2027-03-01")
  for name in cast { db.trucks.put(details_by(name).truck.plate, name) }
  var model = List<Modeled>(), suspended = Set<Text>()
  for step in steps {
    var tx = saved_state.fake_tx("anyone", today.start_of_day())
    match step {
      :file(who, is_waiting, age) => {
        owner_id = cast[who]
        if suspended.has(owner_id) { continue }
        heading: Heading = if is_waiting { :unpaid_waiting } else { :unpaid_balance }
        happened_on = today.plus_days(-age) else never
        details = Details { ..details_by(owner_id), happened_on, story: "Story {model.size}" }
        broker = complaints.BrokerChoice.unlisted(sharma())
        (user, own) = (fake_user(owner_id), model.filter(it => it.owner_id == owner_id))
        if own.count(it => it.opened_on is none or today <= it.last_day()) == 100 {
          expect complaints.file(
            user,
            edit db,
            edit tx,
            broker,
            heading,
            details,
          ) fails calls.CallError(e) and e.message.contains("You have 100 complaints already.")
          continue
        }

        _ = complaints.file(user, edit db, edit tx, broker, heading, details)
        model.push(Modeled { owner_id, number: own.size + 1, heading, details, filed_on: today })
      }
      :redate(which, age, is_age_at_filing) => {
        if model.is_empty() { continue }
        edit chosen = model[which % model.size]
        if suspended.has(chosen.owner_id) or chosen.state_on(today) != "sealed" { continue }
        happened_on = (if is_age_at_filing { chosen.filed_on } else { today }).plus_days(-age)
        details = Details { ..chosen.details, happened_on: happened_on else never }
        change = Edit.of(chosen.details, details)
        _ = complaints.amend(fake_user(chosen.owner_id), edit db, edit tx, chosen.number, change)
        chosen.details = details
      }
      :pass(days) => today = today.plus_days(days / 3) else never
      :suspend(who) => {
        _ = db.owners.update(cast[who], owner => { owner.is_suspended = true })
        suspended.add(cast[who])
      }
      :restore(who) => {
        _ = db.owners.update(cast[who], owner => { owner.is_suspended = false })
        reconsider_owner(edit db, edit tx, cast[who])
        _ = suspended.swap_remove(cast[who])
      }
      :let_all_in => {
        for key in db.latecomers.all().keys() { db.latecomers.put(key, :admitted) }
        for edit it in model { it.is_waiting = false }
      }
    }

    open_in_model(edit model, suspended, today)
    for owner_id in cast { expect_as_modeled(db, model, owner_id, today) }
  }
}
