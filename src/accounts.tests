// No route breaks the rule about roles, so this does it on purpose, on the real store.
import system { FakeDisk, FakeEnv }
import server/saved_state

with Fs, Disk, FileInfo, FileControl = FakeDisk.new(),
  Env = FakeEnv {
    vars: Map.of_pairs([("ADMIN_NAME", "boss"), ("ADMIN_PASSWORD", "boss password")]),
  }

// Adds the first administrator, who gives themselves a role in the same change.
fn start_with_role(role: Int) {
  with saved_state.Store = database.open() {
    members.add_admin_from_env_with("ADMIN_NAME", "ADMIN_PASSWORD", database, (draft, boss) => {
      members.set_role(edit draft.tx, boss.id, role, members.allowed_by_app(), database)
    })
  }
}

test "the store refuses a change that leaves no administrator" {
  expect start_with_role(0) fails error.Error { status: 500, .. }
  start_with_role(administrator)
}
