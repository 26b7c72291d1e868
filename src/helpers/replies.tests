// What the server tells someone, by a reply or by mail. `id` is a match's.
import server/scenarios { Checkpoint, TestClient, checkpoint, last_as_reply, wait }
import ../complaints { Status }
import ../demands { Proposed }
import ../letterhead { Letterhead }
import ../letters { Issued, LetterPage }
import ../matches

// ## Complaints and matches

pub fn statuses(owner: TestClient) -> List<Status> {
  owner.send(Server.complaints.mine()).map(complaint => complaint.status)
}

pub fn last_days(owner: TestClient) -> List<Text> {
  owner.send(Server.complaints.mine()).map(complaint => "{complaint.last_day}")
}

pub fn names_seen_by(viewer: TestClient, id: Int = 1) -> List<Text> {
  viewer.send(Server.matches.one(id)).voices.map(voice => voice.name)
}

// ## Demands

pub fn proposed_to(viewer: TestClient, id: Int = 1) -> Proposed {
  viewer.send(Server.demands.of_match(id)).proposed else panic("they see no proposal")
}

pub fn sees_no_proposal(viewer: TestClient) -> Bool {
  viewer.send(Server.demands.of_match(1)).proposed is none
}

// How many signatures stand, and what they come to.
pub fn tally_seen_by(viewer: TestClient) -> (Int, Int) {
  tally = proposed_to(viewer).tally
  (tally.signature_count, tally.total)
}

pub fn issued_to(viewer: TestClient, id: Int = 1) -> List<Issued> {
  viewer.send(Server.demands.of_match(id)).letters
}

pub fn latest_letter(viewer: TestClient, id: Int = 1) -> LetterPage {
  viewer.send(Server.letters.one(id, issued_to(viewer, id: id)[0].id))
}

pub fn letterhead_seen_by(secretary: TestClient) -> Letterhead? {
  secretary.send(Server.letterhead.current())
}

// ## Mail

const everyone = ["anil", "bala", "chand", "dev", "gurpreet", "ramesh", "secretary"]

// Returns who is sent mail as a result of this step.
pub fn mailed_by(step: fn()) -> List<Text> {
  wait(1m)
  since = checkpoint()
  step()
  wait(1m)
  everyone.filter(name => was_mailed(name, since)).map(name => Text(name))
}

fn was_mailed(name: Str, since: Checkpoint) -> Bool {
  mails = since.outgoing_calls("MAIL {name}@example.com")
  if mails.is_empty() { return false }
  expect last_as_reply(mails).body.words().list().join(" ")
    == "There's something new for you on the union's site. https://app.example"
  true
}
