// Each site's one new trial, as it fills up.
import ../criteria { Criteria }
import ../fields { Fields, Room }
import ../plots { Name }

pub type NewTrials {
  references: List<Name>,
  rooms: Map<Name, Room>,
  candidates: Map<Name, List<Name>> = Map(),  // By site, in the order in which they were added.
}
  // No site gets more than its room.
  claim every site, planted in @candidates {
    @references.size + planted.size <= (@rooms.get(site) else 0)
  }

pub fn NewTrials.new(criteria: Criteria, fields: Fields) -> NewTrials {
  claim result.is_for(criteria, fields)
  claim every site: Name {
    every name: Name { not result.holds(site, name) }
  }

  rooms = Map.of(fields.sites, field => (field.name, field.room))
  NewTrials { references: criteria.references, rooms }
}

pub fn NewTrials.room(self, site: Name) -> Room { @rooms.get(site) else 0 }

// The references, and then the candidates. It's empty where no candidate is planted.
pub fn NewTrials.varieties(self, site: Name) -> List<Name> {
  claim @is_trial_at(site, result)

  candidates = @candidates.get(site) else return []
  @references + candidates
}

pub fn NewTrials.free_places(self, site: Name) -> Int {
  candidates = @candidates.get(site) else return @room(site)
  @room(site) - @references.size - candidates.size
}

// The first candidate at a site needs places for the references too.
pub fn NewTrials.has_room(self, site: Name) -> Bool {
  @references.size + (@candidates.get(site)?.size else 0) < @room(site)
}

pub fn NewTrials.plant(edit self, variety: Name, sites: Set<Name>) {
  proved require every site in sites { @has_room(site) }
  claim @references == old @references and identical(@rooms, old @rooms)
  claim every site: Name {
    every name: Name {
      @holds(site, name) == ((old self).holds(site, name) or (sites.has(site) and name == variety))
    }
  }

  for site in sites {
    invariant every other: Name {
      if sites.has(other) and not _rest.has(other) {
        @candidates.get(other) == ((old @candidates).get(other) else []) + [variety]
      } else {
        @candidates.get(other) == (old @candidates).get(other)
      }
    }

    @candidates.get_or_insert(site, []).push(variety)
  }
}

pub spec fn NewTrials.is_for(self, criteria: Criteria, fields: Fields) -> Bool {
  @references == criteria.references and every site, room in @rooms {
    any field in fields.sites { field.name == site and field.room == room }
  }
}

pub spec fn NewTrials.is_trial_at(self, site: Name, varieties: [Name]) -> Bool {
  varieties.size <= @room(site) and every name: Name {
    varieties.has(name) == (@holds(site, name) or (varieties.size > 0 and @references.has(name)))
  }
}

pub spec fn NewTrials.holds(self, site: Name, candidate: Name) -> Bool {
  @candidates.get(site) is some(planted) and planted.has(candidate)
}
