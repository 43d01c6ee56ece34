// Finds a candidate's worst score for each disease. Every score counts, even on a lost plot or in a
// trial with no references, since the disease may be why the plot was lost.
import ./criteria { Disease }
import ./plots { Harvest, Plot, Score, Trial }

pub data Sighting { score: Score, trial: Trial, harvest: Harvest }

pub data DiseaseResult {
  disease: Disease,
  worst: Sighting?,  // None if it was never scored, which doesn't mean that it's healthy.
  sites: Size,       // How many different sites it was scored at.
}

pub fn DiseaseResult.disqualifies(self) -> Bool {
  @worst is some(worst) and worst.score >= @disease.disqualifying_score
}

pub spec fn is_disqualifying(plot: Plot, disease: Disease) -> Bool {
  any scored in plot.scores {
    scored.disease == disease.name and scored.score >= disease.disqualifying_score
  }
}

// `own` is all of one variety's plots.
pub fn survey(disease: Disease, own: [Plot]) -> DiseaseResult {
  claim result.disease == disease
  claim result.disqualifies() == any plot in own { is_disqualifying(plot, disease) }

  sightings = own.filter_map(plot => worst_on(plot, disease))
  DiseaseResult {
    disease,
    worst: sightings.max_by(sighting => sighting.score),
    sites: Set.of(sightings.map(sighting => sighting.trial.site)).size,
  }
}

fn worst_on(plot: Plot, disease: Disease) -> Sighting? {
  claim is_disqualifying(plot, disease)
    == (result is some(worst) and worst.score >= disease.disqualifying_score)

  worst =
    try plot.scores.filter(scored => scored.disease == disease.name).max_by(scored => scored.score)
  Sighting { score: worst.score, trial: plot.trial, harvest: plot.harvest }
}
