// Whom an unlisted word will go to. Whoever is asked reads the word, so nobody is picked for the
// player unless they're the only host that the form has offered.
import ../../src/account { Named }

// `lost` is a host who was named or chosen, and is no longer offered.
pub type HostChoice = none_offered | only(Named) | unmade | chosen(Named) | lost(Named)

pub fn HostChoice.host_id(self) -> Text? {
  match self {
    :only(host) | :chosen(host) => host.id
    :none_offered | :unmade | :lost(_) => none
  }
}

// What becomes of a choice when these hosts are offered.
pub fn HostChoice.among(self, hosts: [Named]) -> HostChoice {
  // A change of hosts never sends the word to someone new, except the first and only one offered.
  claim if result.host_id() is some(id) {
    id == @host_id() or (self is :none_offered and hosts.size == 1)
  }

  claim (result is :none_offered) == (self is :none_offered and hosts.is_empty())

  match self {
    :none_offered if hosts is [only] => :only(only)
    :none_offered if hosts.is_empty() => :none_offered
    :none_offered | :unmade => :unmade
    :only(host) | :chosen(host) | :lost(host) => {
      offered = hosts.first_where(other => other.id == host.id) else return :lost(host)
      match self {
        :chosen(_) => :chosen(offered)
        :only(_) if hosts.size == 1 => :only(offered)
        else => :unmade
      }
    }
  }
}
