// Remembers the tenants that plans give each zone. A slot can have thousands in turn, so a Setting
// only has a number for each list of them.
import ./movable { Remedies }
import ./traces { BlockId }
import ./vacancies { Class, Tenant }
import ./zone_layout { SeamBlock }
import ./zones { Zone }

pub type Tenancies {
  classes: List<Class>,
  lists: Map<List<Tenant>, Int> = Map(),  // each with its position

  // By a class's position, and its members.
  known: Map<(Int, List<Bool>), Tenancy> = Map(),
}

// The numbers for one class's tenants. A zone's are its own blocks, and those in its own slots.
type Tenancy { by_zone: List<Int>, by_host: Map<BlockId, Int> }

pub fn Tenancies.new(take classes: List<Class>) -> Tenancies { Tenancies { classes } }

// Returns a position in `known` for each class.
pub fn Tenancies.of_plan(edit self, zones: [Zone], remedies: Remedies) -> List<Int> {
  var positions = List<Int>()
  for at, class in @classes {
    key = (at, class.members(remedies))
    positions.push(@known.position(key) else {
      @known.position_or_insert(key, number_lists(class.tenants(key.1), zones, edit @lists))
    })
  }

  positions
}

fn number_lists(tenants: [Tenant], zones: [Zone], edit lists: Map<List<Tenant>, Int>) -> Tenancy {
  by_zone = zones.map(zone => {
    own = tenants.filter(tenant => zone.owns(tenant.block) or zone.owns(tenant.host))
    copy lists.get_or_insert(own, lists.size)
  })

  var by_host = Map<BlockId, Int>()
  for host, list in tenants.group_by(tenant => tenant.host) {
    by_host[host] = copy lists.get_or_insert(list, lists.size)
  }

  Tenancy { by_zone, by_host }
}

// Returns the numbers for the tenants that a zone has to know of, under a plan from `of_plan`.
pub fn Tenancies.in_zone(self, plan: [Int], zone: Int, seam: [SeamBlock]) -> List<Int> {
  plan.flat_map(position => {
    tenancy = @known.value_at(position)
    seam.filter_map(placed => copy tenancy.by_host.get(placed.block)) + [tenancy.by_zone[zone]]
  })
}

pub fn Tenancies.tenants(self, numbers: [Int]) -> List<Tenant> {
  numbers.flat_map(number => copy @lists.key_at(number))
}
