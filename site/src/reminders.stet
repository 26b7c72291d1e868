// Links from the first screen to whatever is waiting elsewhere.
import icons { Icon }
import ../../src/demands { Progress }
import ../../src/matches { Summary }
import ../../src/roll

pub view MatchReminder(summaries: [Summary], is_secretary: Bool) {
  // An owner who hasn't been let in sees only themselves, and isn't told that they're in.
  live count = summaries.count(it => {
    (it.warning is none and it.owner_count > 1) or (is_secretary and it.waiting_count > 0)
  })

  if @count > 0 {
    <a class="alert warning reminder" href="/matches">
      <Icon name={icons.handshake}/>
      if is_secretary {
        "{@count.with_noun("match is", "matches are")} waiting for you"
      } else {
        "You're in {@count.with_noun("match", "matches")} with no warning yet"
      }
    </a>
  }
}

pub view DemandReminder(overview: [Progress]) {
  live waiting = overview.filter(it => it.stage is :proposed(_, true))

  if @waiting.first() is some(first) {
    <a
      class="alert warning reminder"
      href={if @waiting.size == 1 { "/matches/{first.match_id}" } else { "/matches" }}
    >
      <Icon name={icons.signature}/>
      "{@waiting.size.with_noun("demand is", "demands are")} waiting for your answer"
    </a>
  }
}

// Only the secretary may draw this.
pub view ApplicationReminder() {
  live waiting = Server.roll.applications()

  if @waiting is some(waiting) and not waiting.is_empty() {
    <a class="alert warning reminder" href="/people">
      <Icon name={icons.user_plus}/>
      "{waiting.size.with_noun("owner is", "owners are")} waiting to be enrolled"
    </a>
  }
}
