// Each site's one new trial, as it fills up.
import ./criteria { Criteria }
import ./fields { Fields, Room }
import ./plots { Name }

pub type NewTrials {
  references: List<Name>,
  rooms: Map<Name, Room>,
  candidates: Map<Name, List<Name>> = Map(),  // By site, in the order in which they were added.
}

pub fn NewTrials.new(criteria: Criteria, fields: Fields) -> NewTrials {
  rooms = Map.of(fields.sites, field => (field.name, field.room))
  NewTrials { references: criteria.references, rooms }
}

pub fn NewTrials.room(self, site: Name) -> Room { @rooms.get(site) else 0 }

// The references, and then the candidates. It's empty where no candidate is planted.
pub fn NewTrials.varieties(self, site: Name) -> List<Name> {
  candidates = @candidates.get(site) else return []
  @references + candidates
}

pub fn NewTrials.free_places(self, site: Name) -> Int {
  candidates = @candidates.get(site) else return @room(site)
  @room(site) - @references.size - candidates.size
}

// The first candidate at a site needs places for the references too.
pub fn NewTrials.has_room(self, site: Name) -> Bool {
  @references.size + (@candidates.get(site)?.size else 0) < @room(site)
}

pub fn NewTrials.plant(edit self, variety: Name, site: Name) {
  require @has_room(site)

  @candidates.get_or_insert(site, []).push(variety)
}
