// The three ways of counting a candidate's sites. A verdict has to hold in more than one, so an
// incomplete or unsampled site can hold it back, but can't bring it about.
import ./sites { Sites }

pub type Ways { pub readonly all: read Sites, complete: Sites, with_stand_ins: Sites }
  claim @complete == @all.complete_only() and @with_stand_ins == @all.with_stand_ins()

pub fn Ways.new(all: Sites) -> Ways {
  claim result.all == all

  Ways { all, complete: all.complete_only(), with_stand_ins: all.with_stand_ins() }
}

// A drop has to hold on all the sites, and on the complete ones alone.
pub fn Ways.support_drop(self, holds: fn(Sites) -> Bool) -> Bool {
  holds(@all) and holds(@complete)
}

// An advance has to hold with the stand-ins too.
pub fn Ways.support_advance(self, holds: fn(Sites) -> Bool) -> Bool {
  holds(@all) and holds(@complete) and holds(@with_stand_ins)
}
