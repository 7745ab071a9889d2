// Everything that's found from one survey.
import ./collapse { Collapse }
import ./loading { Loading }
import ./masonry { Masonry }
import ./skyline { Skyline }
import ./statics { Structure }
import ./survey { Survey }
import ./verdict { Verdict, judge }

pub data Assessment {
  survey: Survey,
  masonry: Masonry,
  skyline: Skyline,
  loading: Loading,
  structure: Structure,
  today: Verdict,
  proposed: Verdict,
  collapse: Collapse,
}

pub fn Assessment.new(survey: Survey) -> Assessment {
  masonry = Masonry(survey)
  skyline = Skyline(masonry)
  loading = Loading(survey, masonry, skyline)
  structure = Structure(masonry.faces(), loading, survey.stone.friction)
  today = judge(structure, :today)
  proposed = judge(structure, :proposed)
  collapse = Collapse.find(structure)
  Assessment { survey, masonry, skyline, loading, structure, today, proposed, collapse }
}

// It has to stand both before and after the rooms are built.
pub fn Assessment.stands(self) -> Bool { @today is :stands(_, _) and @proposed is :stands(_, _) }

pub fn Assessment.has_proposal(self) -> Bool { not @survey.proposed_loads.is_empty() }
pub fn Assessment.proposed_force(self) -> i128 { @loading.proposed.sum(weight => weight.force) }
