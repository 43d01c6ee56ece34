// Finds a candidate's worst score for each disease. A score counts even on a lost plot or in a
// trial with no references, since the disease may be why the plot was lost. In a trial that's set
// aside, it counts only if it disqualifies.
import ./counting { different }
import ./criteria { Disease }
import ./plots { Harvest, Name, Plot, Score, Trial }

pub data Sighting { score: Score, trial: Trial, harvest: Harvest }

pub data DiseaseResult {
  disease: Disease,
  worst: Sighting?,  // None if it was never scored, which doesn't mean that it's healthy.
  sites: Size,       // How many different sites it was scored at.
}

pub fn DiseaseResult.disqualifies(self) -> Bool {
  @worst is some(worst) and worst.score >= @disease.disqualifying_score
}

pub spec fn is_disqualifying(plot: Plot, disease: Disease) -> Bool {
  any scored in plot.scores {
    scored.disease == disease.name and scored.score >= disease.disqualifying_score
  }
}

// The different sites where any of these plots has a score for the disease.
pub spec fn scored_sites(plots: [Plot], disease: Disease) -> [Name] {
  different(plots.filter(plot => is_scored(plot, disease)).map(plot => plot.trial.site))
}

pub spec fn is_scored(plot: Plot, disease: Disease) -> Bool {
  any scored in plot.scores { scored.disease == disease.name }
}

// Takes the worst score on plots that are set aside, if it disqualifies. They never add a site.
pub fn DiseaseResult.or_disqualified_by(self, set_aside: [Plot]) -> DiseaseResult {
  claim result.disease == @disease and result.sites == @sites
  claim result.disqualifies()
    == (@disqualifies() or set_aside.any(plot => is_disqualifying(plot, @disease)))
  claim result.disqualifies() or result == self

  aside = survey(@disease, set_aside)
  if aside.disqualifies() { DiseaseResult { ..self, worst: aside.worst } } else { self }
}

// `own` is a variety's plots that count.
pub fn survey_all(diseases: [Disease], own: [Plot]) -> List<DiseaseResult> {
  claim result.map(found => found.disease) == diseases
  claim result.any(found => found.disqualifies())
    == any disease in diseases { own.any(plot => is_disqualifying(plot, disease)) }

  claim every found in result { found.sites == scored_sites(own, found.disease).size }

  diseases.map(disease => survey(disease, own))
}

// `own` is plots of one variety.
pub fn survey(disease: Disease, own: [Plot]) -> DiseaseResult {
  claim result.disease == disease
  claim result.disqualifies() == any plot in own { is_disqualifying(plot, disease) }
  claim result.sites == scored_sites(own, disease).size

  sightings = own.filter_map(plot => worst_on(plot, disease))
  sites = Set.of(sightings.map(sighting => sighting.trial.site))
  proof counting.set_holds_the_different(
    own.filter(plot => is_scored(plot, disease)).map(plot => plot.trial.site),
    sites,
  )
  DiseaseResult { disease, worst: sightings.max_by(sighting => sighting.score), sites: sites.size }
}

fn worst_on(plot: Plot, disease: Disease) -> Sighting? {
  claim (result is not none) == is_scored(plot, disease)
  claim if result is some(worst) { worst.trial == plot.trial }
  claim is_disqualifying(plot, disease)
    == (result is some(worst) and worst.score >= disease.disqualifying_score)

  worst =
    try plot.scores.filter(scored => scored.disease == disease.name).max_by(scored => scored.score)
  Sighting { score: worst.score, trial: plot.trial, harvest: plot.harvest }
}
