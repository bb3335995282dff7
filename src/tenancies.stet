// Remembers the tenants that plans give each zone. A slot can have thousands in turn, so a Setting
// only has a number for each list of them.
import ./heap { Fix }
import ./vacancies { Class, Tenant }
import ./zones { Zone }

pub type Tenancies {
  classes: List<Class>,
  lists: Map<List<Tenant>, Int> = Map(),             // each with its position
  known: Map<(Int, List<Bool>), List<Int>> = Map(),  // by a class and its members, and then by zone
}

pub fn Tenancies.new(take classes: List<Class>) -> Tenancies { Tenancies { classes } }

// Returns a number for each class and zone. It stands for the tenants that the zone has to know of:
// those that are its own blocks, and those whose host may be on its lines.
pub fn Tenancies.of_plan(edit self, zones: [Zone], fixes: [Fix]) -> List<List<Int>> {
  var numbers = List<List<Int>>()
  for at, class in @classes {
    key = (at, class.members(fixes))
    if not @known.has(key) {
      tenants = class.tenants(key.1)
      @known[key] = zones.map(zone => {
        own = tenants.filter(tenant => zone.owns(tenant.block) or zone.may_hold(tenant.host))
        copy @lists.get_or_insert(own, @lists.size)
      })
    }

    numbers.push(@known[key])
  }

  numbers
}

pub fn Tenancies.tenants(self, numbers: [Int]) -> List<Tenant> {
  numbers.flat_map(number => copy @lists.key_at(number))
}
