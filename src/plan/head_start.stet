// What a candidate can count on at each site, before it's planted anywhere.
import ../advancement { Assessment }
import ../criteria { Criteria }
import ../plots { Name, Plot }
import ./cuts { CutRequest }
import ./goals { is_complete_at }
import ./standing { StandingTrial }

// One disease at one site, where a candidate was scored for it or is to be.
pub data DiseaseSite { site: Name, disease: Name }

pub data HeadStart {
  complete: Set<Name>,          // The sites that are complete for every bar.
  cuts: Map<Name, CutRequest>,  // By site.
  standing: Set<Name>,          // The sites where it stands, even with too few references.
  scored: Set<DiseaseSite>,
}

// `own` is all of the candidate's plots.
pub fn HeadStart.new(
  criteria: Criteria,
  trials: [StandingTrial],
  one: Assessment,
  own: [Plot],
) -> HeadStart {
  claim every site, cut in result.cuts {
    cut.trial.site == site and trials.any(found => cuts.allows(criteria, found, one, cut))
  }

  claim every _, cut in result.cuts { cuts.suffices(criteria, one, cut) }
  claim every site in result.complete {
    every bar in criteria.bars { is_complete_at(one.sites, site, bar.trait) }
  }

  claim every site in result.standing { stands_at(trials, one.variety, site) }
  claim every scoring in result.scored { was_scored(own, scoring.site, scoring.disease) }

  complete =
    one.sites.results.filter(found => criteria.bars.all(bar => found.of(bar.trait).is_complete()))
  standing: List<Name> = trials.filter_map(found => if found.varieties.has(one.variety) {
    found.trial.site
  } else {
    none
  })

  scored = own.flat_map(plot => plot.scores.map(score => DiseaseSite {
    site: plot.trial.site,
    disease: score.disease,
  }))

  HeadStart {
    complete: Set.of(complete.map(found => found.site)),
    cuts: Map.of(cuts.choose(criteria, trials, one), cut => (cut.trial.site, cut)),
    standing: Set.of(standing),
    scored: Set.of(scored),
  }
}

pub fn HeadStart.secures(self, site: Name) -> Bool { @complete.has(site) or @cuts.has(site) }

pub fn HeadStart.has_score(self, site: Name, disease: Name) -> Bool {
  @scored.has(DiseaseSite { site, disease })
}

pub spec fn stands_at(trials: [StandingTrial], variety: Name, site: Name) -> Bool {
  any found in trials { found.trial.site == site and found.varieties.has(variety) }
}

pub spec fn was_scored(own: [Plot], site: Name, disease: Name) -> Bool {
  any plot in own {
    plot.trial.site == site and plot.scores.any(score => score.disease == disease)
  }
}
