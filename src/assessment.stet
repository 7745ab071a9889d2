// Everything that's found from one survey.
import ./collapse { Collapse, carries_growing }
import ./factor { Factor, Multiple }
import ./linear { Values }
import ./loading { Loading }
import ./masonry { Masonry }
import ./movable { Worst }
import ./skyline { Skyline }
import ./statics { Structure }
import ./survey { MovableLoad, Survey }
import ./symmetry { Whole }
import ./tangling { is_untangled }
import ./trial { Trial }
import ./verdict { Verdict, judge }

pub type Assessment {
  pub readonly survey: Survey,            // the whole arch, even if only half was entered
  pub readonly originals: Map<Int, Int>,  // which existing load each reflection is of, by number
  pub readonly masonry: Masonry,
  pub readonly skyline: Skyline,
  pub readonly loading: Loading,
  pub readonly structure: Structure,
  pub readonly today: Verdict,
  pub readonly proposed: Verdict,
  pub readonly collapse: Collapse,
  pub readonly worst: List<Worst>,  // one for each movable load
}
  // Each part is right for the ones before it, so the findings are about this very survey.
  claim @masonry.follows(@survey) and is_untangled(@masonry)
  claim @skyline.is_top_of(@masonry)
  claim @loading.has_loads_of(@survey, @skyline)
  claim @structure.is_built_from(@masonry.joints.map(joint => @masonry.face(joint)), @loading)
  claim @structure.friction == @survey.stone.friction
  claim @today.is_right(@structure, :today) and @proposed.is_right(@structure, :proposed)
  claim @collapse.is_right(@structure)
  claim @worst.size == @survey.movable_loads.size and every at, load in @survey.movable_loads {
    if @today is :falls(_) or @proposed is :falls(_) {
      @worst[at] is :falls_without_it
    } else {
      @worst[at].is_right(Trial {
        structure: @structure,
        skyline: @skyline,
        width: @survey.width,
        load,
      })
    }
  }

pub fn Assessment.new(entered: Survey) -> Assessment {
  claim if succeeds { symmetry.stands_for(entered, result.survey) }

  Whole { survey, originals } = Whole(entered)
  masonry = Masonry(survey)
  skyline = Skyline(masonry)
  loading = Loading(survey, masonry, skyline)
  movable.check_ranges(survey.movable_loads, skyline)
  structure = Structure(masonry.faces(), loading, survey.stone.friction)
  today = judge(structure, :today)
  proposed = judge(structure, :proposed)
  collapse = Collapse.find(structure)
  worst = survey.movable_loads.map(load => {
    if today is :falls(_) or proposed is :falls(_) { return Worst.falls_without_it }
    Worst.find(Trial { structure, skyline, width: survey.width, load })
  })

  Assessment {
    survey,
    originals,
    masonry,
    skyline,
    loading,
    structure,
    today,
    proposed,
    collapse,
    worst,
  }
}

// One safe line carries today's loads, and one carries the proposed loads as well.
pub spec fn Assessment.has_safe_lines(self) -> Bool {
  (any line: Values { @structure.is_safe(line) and line.d == 0 })
    and any line: Values { @structure.is_safe(line) and line.d == line.scale }
}

// It has to stand both before and after the rooms are built.
pub fn Assessment.stands(self) -> Bool {
  claim result == @has_safe_lines()

  // The verdicts never contradict the collapse load.
  claim result == match @collapse {
    :already => false
    :at(line, _) => line.d.value() >= line.scale.value()
    :out_of_reach => true
  }

  prove if @collapse is :out_of_reach
      or (@collapse is :at(line, _) and line.d.value() >= line.scale.value()) {
    carries_growing(@structure, Multiple { numerator: 1, denominator: 1 })
  }

  @today is :stands(_, _) and @proposed is :stands(_, _)
}

// With the proposed loads built, a safe line carries each movable load at each of its places.
pub spec fn Assessment.has_safe_line_everywhere(self) -> Bool {
  every load in @survey.movable_loads {
    movable.is_carried_everywhere(Trial {
      structure: @structure,
      skyline: @skyline,
      width: @survey.width,
      load,
    })
  }
}

pub fn Assessment.carries_movable_loads(self) -> Bool {
  claim if @has_safe_lines() { result == @has_safe_line_everywhere() }

  prove every at, load in @survey.movable_loads {
    if @has_safe_lines() {
      @worst[at].stands() == movable.is_carried_everywhere(@trial(load))
    }
  } by {
    movable.verdict_is_true_everywhere(@worst[at], @trial(load))
  }

  @worst.all(worst => worst.stands())
}

pub fn Assessment.trial(self, load: MovableLoad) -> Trial {
  Trial { structure: @structure, skyline: @skyline, width: @survey.width, load }
}

// Of the movable loads that have a worst place, the first with the least factor.
pub fn Assessment.weakest_movable(self) -> Size? {
  var weakest: Size? = none, least = Factor.unlimited()
  for at, worst in @worst {
    if worst is :at(_, line, _) and Factor.carried_by(line).compare(least) < 0 {
      weakest = at
      least = Factor.carried_by(line)
    }
  }

  weakest
}

pub fn Assessment.has_proposal(self) -> Bool { not @survey.proposed_loads.is_empty() }
pub fn Assessment.proposed_force(self) -> i128 { @loading.proposed.sum(weight => weight.force) }
