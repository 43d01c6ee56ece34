// What the plots themselves have to show before a candidate advances. It's said without the
// library's comparisons and counts, so that a slip in those can't satisfy it. Nothing here runs.
import ./comparisons { Comparison, are_all_comparisons, is_fair, result_of }
import ./counting { different }
import ./criteria { Criteria, Region }
import ./decision { Verdict }
import ./diseases { DiseaseResult, scored_sites }
import ./measures { Trait, has_record }
import ./plots { Harvest, Name, Plot, Trial }
import ./sites { SiteResult, Sites, are_all_sites, harvests_asked, is_site_result, made_at }

part proofs/evidence

pub spec fn has_evidence(
  criteria: Criteria,
  plots: [Plot],
  variety: Name,
  verdict: Verdict,
) -> Bool {
  match verdict {
    :advance_widely => is_screened(criteria, plots, variety) and every bar in criteria.bars {
      tried_sites(criteria, plots, variety, criteria.all_sites(), bar.trait)
          >= criteria.evidence.sites_for_wide
        and criteria.regions.count(
          region => tried_sites(criteria, plots, variety, region.sites, bar.trait) > 0
        ) >= criteria.evidence.regions_for_wide
    }
    :advance_for(name) => is_screened(criteria, plots, variety) and any region in criteria.regions {
      region.name == name and every bar in criteria.bars {
        tried_sites(criteria, plots, variety, region.sites, bar.trait)
          >= criteria.evidence.sites_for_region
      }
    }
    :drop(:performance) => any bar in criteria.bars {
      tried_sites(criteria, plots, variety, criteria.all_sites(), bar.trait)
          >= criteria.evidence.sites_for_wide
        or any region in criteria.regions {
          tried_sites(criteria, plots, variety, region.sites, bar.trait)
            >= criteria.evidence.sites_for_region
        }
    }
    :retest | :drop(:disease) => true
  }
}

spec fn is_screened(criteria: Criteria, plots: [Plot], variety: Name) -> Bool {
  every disease in criteria.diseases {
    scored_sites(plots.filter(plot => plot.variety == variety), disease).size
      >= criteria.evidence.disease_sites
  }
}

// At how many of these sites the trait was recorded in enough different harvests.
spec fn tried_sites(
  criteria: Criteria,
  plots: [Plot],
  variety: Name,
  names: [Name],
  trait: Trait,
) -> Int {
  different(names).count(site => is_tried(criteria, plots, variety, site, trait))
}

spec fn is_tried(
  criteria: Criteria,
  plots: [Plot],
  variety: Name,
  site: Name,
  trait: Trait,
) -> Bool {
  tried_harvests(criteria, plots, variety, site, trait).size >= harvests_asked(criteria, trait)
}

spec fn tried_harvests(
  criteria: Criteria,
  plots: [Plot],
  variety: Name,
  site: Name,
  trait: Trait,
) -> [Harvest] {
  useful = plots.filter(plot => {
    plot.variety == variety
      and plot.trial.site == site
      and has_record(plot, trait)
      and has_references(criteria, plots, plot.trial, plot.harvest, trait)
  })

  different(useful.map(plot => plot.harvest))
}

spec fn has_references(
  criteria: Criteria,
  plots: [Plot],
  trial: Trial,
  harvest: Harvest,
  trait: Trait,
) -> Bool {
  criteria.references.count(name => was_recorded(plots, name, trial, harvest, trait))
    >= criteria.evidence.references
}

spec fn was_recorded(
  plots: [Plot],
  variety: Name,
  trial: Trial,
  harvest: Harvest,
  trait: Trait,
) -> Bool {
  any plot in plots {
    plot.variety == variety
      and plot.trial == trial
      and plot.harvest == harvest
      and has_record(plot, trait)
  }
}
