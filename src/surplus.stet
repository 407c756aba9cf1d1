// Works out how many threads the report's advice lets go, in all.
import ./analysis { Group }

pub fn count(groups: [Group]) -> Size { groups.sum(beyond_keeping) }

// A number to keep that's only "at least" doesn't show that any thread can go.
fn beyond_keeping(group: Group) -> Size {
  if group.usage.has_hidden_waits() { return 0 }
  group.members.size - group.usage.threads_worth_keeping(group.members.size)
}
