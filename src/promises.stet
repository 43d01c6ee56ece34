// What a plan has to keep to. It's said of the sites' work, which is what a field crew gets, and
// without the steps that made it. Nothing here runs.
import ./criteria { Criteria }
import ./fields { Fields }
import ./plots { Name, Plot, Trial }
import ./site_work { SiteWork, TrialCut }
import ./standing { standing_references, stands }

pub spec fn fits_room(fields: Fields, work: SiteWork) -> Bool {
  work.planted.size <= work.room
    and (work.room == 0
      or any field in fields.sites { field.name == work.site and field.room == work.room })
}

pub spec fn has_references(
  criteria: Criteria,
  plots: [Plot],
  fields: Fields,
  work: SiteWork,
) -> Bool {
  (work.planted.size == 0 or every name in criteria.references { work.planted.has(name) })
    and every cut in work.cuts {
      can_be_cut(criteria, plots, fields, Trial { site: work.site, name: cut.trial }, cut)
    }
}

pub spec fn can_be_cut(
  criteria: Criteria,
  plots: [Plot],
  fields: Fields,
  trial: Trial,
  cut: TrialCut,
) -> Bool {
  fields.lists(trial)
    and cut.references == standing_references(criteria, plots, trial)
    and cut.references.size >= criteria.evidence.references
    and every name in cut.candidates { stands(criteria, plots, trial, name) }
}

pub spec fn involves(work: SiteWork, variety: Name) -> Bool {
  work.planted.has(variety)
    or any cut in work.cuts { cut.references.has(variety) or cut.candidates.has(variety) }
    or any scoring in work.scores { scoring.candidates.has(variety) }
}
