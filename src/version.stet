// The running or the proposed service, with what's known about its objects and values.
import ./aliases { Aliases }
import ./lifetimes { Lifetimes }
import ./service { Service }

// Neither analysis depends on the edit, or on which modules are to be patched.
pub data Version { service: Service, aliases: Aliases, lifetimes: Lifetimes }

pub fn Version.new(take service: Service) -> Version {
  claim identical(result.service, old service)

  aliases = Aliases(service)
  lifetimes = Lifetimes(service, aliases)
  Version { service, aliases, lifetimes }
}
