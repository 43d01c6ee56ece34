// What a plan has to keep to. It's said of the sites' work, which is what a field crew gets, and
// without the steps that made it. Nothing here runs.
import ../advancement { Assessment }
import ../criteria { Criteria }
import ../fields { Fields }
import ../measures { Trait }
import ../plots { Name, Plot, Trial }
import ./cuts { completes }
import ./goals { Goal, is_complete_at }
import ./head_start { was_scored }
import ./site_work { SiteWork, TrialCut }
import ./standing { last_harvest_of, standing_references, stands }

pub spec fn fits_room(fields: Fields, work: SiteWork) -> Bool {
  work.planted.size <= work.room
    and (work.room == 0
      or any field in fields.sites { field.name == work.site and field.room == work.room })
}

pub spec fn has_references(
  criteria: Criteria,
  plots: [Plot],
  fields: Fields,
  work: SiteWork,
) -> Bool {
  (work.planted.size == 0 or every name in criteria.references { work.planted.has(name) })
    and every cut in work.cuts {
      can_be_cut(criteria, plots, fields, Trial { site: work.site, name: cut.trial }, cut)
    }
}

pub spec fn can_be_cut(
  criteria: Criteria,
  plots: [Plot],
  fields: Fields,
  trial: Trial,
  cut: TrialCut,
) -> Bool {
  fields.lists(trial)
    and cut.references == standing_references(criteria, plots, trial)
    and cut.references.size >= criteria.evidence.references
    and every name in cut.candidates { stands(criteria, plots, trial, name) }
}

pub spec fn involves(work: SiteWork, variety: Name) -> Bool {
  work.planted.has(variety)
    or any cut in work.cuts { cut.references.has(variety) or cut.candidates.has(variety) }
    or any scoring in work.scores { scoring.candidates.has(variety) }
}

// Nobody is sent to score cane that isn't there.
pub spec fn scores_only_what_grows(
  criteria: Criteria,
  plots: [Plot],
  fields: Fields,
  work: SiteWork,
) -> Bool {
  every scoring in work.scores {
    every name in scoring.candidates {
      work.planted.has(name) or any trial: Trial {
        trial.site == work.site and fields.lists(trial) and stands(criteria, plots, trial, name)
      }
    }
  }
}

// A score names only its site, so it has to have a new trial, or a standing one that counts, there.
pub spec fn avoids_set_aside(criteria: Criteria, fields: Fields, work: SiteWork) -> Bool {
  cuts_none = every cut in work.cuts {
    not criteria.sets_aside(Trial { site: work.site, name: cut.trial })
  }

  cuts_none and every scoring in work.scores {
    every name in scoring.candidates {
      work.planted.has(name) or any trial: Trial {
        trial.site == work.site and fields.lists(trial) and not criteria.sets_aside(trial)
      }
    }
  }
}

// What the candidate has, and what the work adds if nothing is lost, are all that the goal needs.
pub spec fn will_have_evidence(
  criteria: Criteria,
  plots: [Plot],
  all: [SiteWork],
  one: Assessment,
  goal: Goal,
) -> Bool {
  has_sites = every bar in criteria.bars {
    goal.has_sites(criteria, site => will_be_complete(criteria, plots, all, one, site, bar.trait))
  }

  goal.is_in(criteria) and has_sites and every disease in criteria.diseases {
    criteria.all_sites().count(site => will_be_scored(plots, all, one.variety, site, disease.name))
      >= criteria.evidence.disease_sites
  }
}

// A new trial is taken to be cut until it's complete.
pub spec fn will_be_complete(
  criteria: Criteria,
  plots: [Plot],
  all: [SiteWork],
  one: Assessment,
  site: Name,
  trait: Trait,
) -> Bool {
  is_complete_at(one.sites, site, trait)
    or site_work.plants(all, site, one.variety)
    or any work in all {
      work.site == site and any cut in work.cuts {
        last = last_harvest_of(plots, Trial { site, name: cut.trial })
        cut.candidates.has(one.variety) and completes(criteria, one, site, trait, last, cut.through)
      }
    }
}

pub spec fn will_be_scored(
  plots: [Plot],
  all: [SiteWork],
  variety: Name,
  site: Name,
  disease: Name,
) -> Bool {
  was_scored(plots.filter(plot => plot.variety == variety), site, disease)
    or site_work.scores(all, site, disease, variety)
}
