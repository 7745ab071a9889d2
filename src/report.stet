// The findings, in words.
import unicode
import ./assessment { Assessment }
import ./figures
import ./movable { Worst }
import ./statics { Failure }
import ./survey { Metres, MovableLoad, point_text }
import ./verdict { Extreme, Verdict }
import ./warning

pub fn text(found: Assessment) -> Text {
  var paragraphs: List<Text> = [verdict_paragraph(found, "Today", found.today)]
  if found.has_proposal() {
    when = "With the proposed {figures.kilonewtons(found.proposed_force())} kN"
    paragraphs.push(verdict_paragraph(found, when, found.proposed))
    paragraphs.push(collapse_paragraph(found))
  } else if found.survey.movable_loads.is_empty() {
    paragraphs.push("No loads are proposed, so there is no collapse load.\n")
  }

  for at, load in found.survey.movable_loads {
    finding = worst_finding(found, load, found.worst[at])
    paragraphs.push("Movable load {at + 1} ({load.title()}) {finding}")
  }

  if warnings_paragraph(found) is some(paragraph) { paragraphs.push(paragraph) }
  paragraphs.push(assumptions(found))
  paragraphs.join("\n")
}

fn verdict_paragraph(found: Assessment, when: Str, verdict: Verdict) -> Text {
  match verdict {
    :stands(least, greatest) => "{when}, the arch STANDS.\n"
      + "  Least outward push:    {push_text(least)}\n"
      + "  Greatest outward push: {push_text(greatest)}\n"
    :falls(failures) =>
      "{when}, the arch FALLS. One way that it can give:\n" + failure_list(found, failures)
  }
}

pub fn push_text(extreme: Extreme) -> Text {
  if extreme.is_limit { "{figures.push(extreme.line)} kN" } else { "no limit short of crushing" }
}

fn collapse_paragraph(found: Assessment) -> Text {
  match found.collapse {
    :already => "Collapse load: none can be given, since the arch falls with nothing added.\n"
    :out_of_reach =>
      "Collapse load: no multiple of the proposed loads makes the arch hinge or slide.\n"
        + "  The strength of the stone and the ground would set the limit.\n"
    :at(line, failures) =>
      "Collapse load: {figures.carried_load(line, found.proposed_force())} kN, "
        + "which is {figures.carried_factor(line)} times the proposed loads.\n"
        + failure_list(found, failures)
        + sliding_caution(failures)
  }
}

fn worst_finding(found: Assessment, load: MovableLoad, worst: Worst) -> Text {
  match worst {
    :falls_without_it => "has no worst place, since the arch falls without it.\n"
    :out_of_reach => "has no worst place, since no multiple of it makes the arch hinge or slide.\n"
    :at(place, line, failures) => {
      (from, to) = (Metres.units(place.from), Metres.units(place.to))
      (position, amount) = match load {
        :point(point) => ("at x = {from}", "{figures.carried_amount(line, point.force.units)} kN")
        :spread(spread) =>
          ("from x = {from} to {to}", "{figures.carried_amount(line, spread.pressure.units)} kN/m²")
      }

      verdict = if worst.stands() { "STANDS" } else { "FALLS" }
      "is worst {position}, where the arch {verdict}.\n"
        + "  Collapse load: {amount}, which is {figures.carried_factor(line)} times the load.\n"
        + failure_list(found, failures)
        + sliding_caution(failures)
    }
  }
}

// With friction, finding a safe line doesn't show that the stones will settle on that one.
fn sliding_caution(failures: [Failure]) -> Text {
  if not failures.any(failure => failure.mode is :slides) { return "" }
  "  Caution: an arch that fails by sliding may give way under less than this.\n"
}

fn failure_list(found: Assessment, failures: [Failure]) -> Text {
  unicode.format_table(failures.map(failure => failure_row(found, failure)), [])
}

fn failure_row(found: Assessment, failure: Failure) -> List<Text> {
  joint = found.masonry.joints[failure.joint]
  face = found.masonry.face(joint)
  what: Text = match failure.mode {
    :hinges_inner => "hinges on its inner edge, at {point_text(face.from)}"
    :hinges_outer => "hinges on its outer edge, at {point_text(face.to)}"
    :slides => "slides"
    :opens => "comes apart"
  }

  ["  {joint.name()}", what]
}

fn warnings_paragraph(found: Assessment) -> Text? {
  lines = warning.find_all(found).map(each => "  {each.message(found)}\n")
  if lines.is_empty() { none } else { "Check the survey:\n" + lines.join("") }
}

fn assumptions(found: Assessment) -> Text {
  "Forces are for a width of {found.survey.width} m. No margin of safety is applied,\n"
    + "and neither crushing nor the ground is checked.\n"
}
