// Proves that a delegation learns nothing of other rooms, and nothing of the others' limits unless
// it pays. Nothing calls this code.
//
// Each proof takes two states that look the same to one delegation, the watcher. They may differ in
// everything else: the others' packages and allowances, and how many rooms there are without the
// watcher, who is in them and what has happened there.
import ./commands
import ./policy { Policy }
import ./protocol { Query }
import ./refusal { Refusal }
import ./state { State }
import ./terms { Name }

spec fn look_alike(one: State, other: State, watcher: Name) -> Bool {
  one.venue.is_valid()
    and other.venue.is_valid()
    and one.venue.looks_the_same_to(other.venue, watcher)
    and one.vault.looks_the_same_to(other.vault, watcher)
}

type Outcome = replied(Text) | refused(Refusal)

fn ask(state: State, policy: Policy, name: Name, query: Query) -> Outcome {
  :replied(commands.answer(state, policy, name, query) catch reason { return :refused(reason) })
}

// The watcher reads the same in both: any query's reply or refusal, its count of news and each
// item.
pub fn reads_the_same(
  one: State,
  other: State,
  policy: Policy,
  watcher: Name,
  query: Query,
  number: Int,
) -> Bool fails nothing {
  proved require look_alike(one, other, watcher)
  claim result

  ask(one, policy, watcher, query) == ask(other, policy, watcher, query)
    and one.venue.news_count(watcher) == other.venue.news_count(watcher)
    and one.venue.notice(watcher, number) == other.venue.notice(watcher, number)
}
