// Saves a delegation's commands, whether they come from its connection or from --remove.
import server/rules
import ./commands
import ./limits/vault { Vault }
import ./policy { Policy }
import ./protocol { Command }
import ./state { database }
import ./terms { Name }

// Carries out a command, and returns its reply once it's on disk.
pub fn save(policy: Policy, name: Name, command: Command) -> Text {
  // **Probing.** The others' limits are only looked at once the request's hold is on disk. A charge
  // that's saved along with the answer would be lost if the answer couldn't be saved.
  claim before Vault.proposals_with { save_beginning(policy, name, command) returned none }
  claim before Vault.test_amendment { save_beginning(policy, name, command) returned none }

  // That hold is the only one that it can release.
  claim before save_finish(used, sender, _) { save_beginning(used, sender, _) returned none }
  claim save_finish.calls.size <= 1

  save_beginning(policy, name, command) else save_finish(policy, name, command)
}

fn save_beginning(policy: Policy, name: Name, command: Command) -> Text? {
  // Neither of these is ever called.
  claim before Vault.proposals_with { false }
  claim before Vault.test_amendment { false }

  database.change(
    rules.no_caller(),
    (state, _) => commands.begin(edit state, policy, name, command),
  )
}

fn save_finish(policy: Policy, name: Name, command: Command) -> Text {
  database.change(
    rules.no_caller(),
    (state, _) => commands.finish(edit state, policy, name, command),
  )
}
