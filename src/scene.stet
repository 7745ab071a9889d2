// What a picture of the findings shows, whether it's drawn in a terminal or a file.
import ./assessment { Assessment }
import ./figures
import ./geometry { Point, Segment }
import ./linear { Vector }
import ./report { push_text }
import ./statics { Failure, Mode, Structure }
import ./survey { Load }
import ./verdict { Extreme, Verdict }

// A place in a picture. In a Scene, it's in the survey's millimetres.
pub data Spot { x: F64, y: F64 }
pub Spot is vector

pub fn Spot.at(point: Point) -> Spot { Spot { x: F64(point.x), y: F64(point.y) } }

pub data Bounds { low: Spot, high: Spot }

pub fn Bounds.around(points: [Point]) -> Bounds {
  var low = Spot.at(points[0]), high = low
  for spot in points.map(point => Spot.at(point)) {
    low = Spot { x: min(low.x, spot.x), y: min(low.y, spot.y) }
    high = Spot { x: max(high.x, spot.x), y: max(high.y, spot.y) }
  }

  Bounds { low, high }
}

pub type Role = least | greatest | collapse

// A thrust line, by the spots where it crosses the joints.
pub data Trace { role: Role, caption: Text, spots: List<Spot> }

// `away` is a unit step out of the stone from a hinge, and zero for a mark in the middle of a
// joint.
pub data Mark { mode: Mode, joint_name: Text, spot: Spot, away: Spot }
pub data Scene { title: Text, loads: List<Load>, traces: List<Trace> = [], marks: List<Mark> = [] }

// Today's scene comes first, and then those under more load.
pub fn scenes(found: Assessment) -> List<Scene> {
  var all: List<Scene> = [verdict_scene(found, "Today", found.survey.existing_loads, found.today)]
  loads = found.survey.existing_loads + found.survey.proposed_loads
  if found.has_proposal() {
    all.push(verdict_scene(found, "With the proposed loads", loads, found.proposed))
  }

  if found.collapse is :at(line, failures) {
    all.push(collapse_scene(found, "the proposed loads", loads, found.structure, line, failures))
  }

  if found.weakest_movable() is some(at) and found.worst[at] is :at(place, line, failures) {
    load = found.survey.movable_loads[at]
    shown = loads + [load.at(place)]
    structure = found.trial(load).structure_at(place)
    all.push(collapse_scene(found, "movable load {at + 1}", shown, structure, line, failures))
  }

  all
}

fn collapse_scene(
  found: Assessment,
  what: Str,
  loads: [Load],
  structure: Structure,
  line: Vector,
  failures: [Failure],
) -> Scene {
  Scene {
    title: "At collapse: {figures.carried_factor(line)} times {what}",
    loads,
    traces: [follow(structure, line, :collapse, "push: {figures.push(line)} kN")],
    marks: failures.map(failure => mark(found, failure)),
  }
}

fn verdict_scene(found: Assessment, when: Str, loads: [Load], verdict: Verdict) -> Scene {
  match verdict {
    :falls(failures) => Scene {
      title: "{when}: falls",
      loads,
      marks: failures.map(failure => mark(found, failure)),
    }
    :stands(least, greatest) => Scene {
      title: "{when}: stands",
      loads,
      traces: [follow_extreme(found, least, :least), follow_extreme(found, greatest, :greatest)],
    }
  }
}

// A push that has no limit has no line to draw.
fn follow_extreme(found: Assessment, extreme: Extreme, role: Role) -> Trace {
  caption = "{role.name} push: {push_text(extreme)}"
  if extreme.is_limit {
    follow(found.structure, extreme.line, role, caption)
  } else {
    Trace { role, caption, spots: [] }
  }
}

fn follow(structure: Structure, line: Vector, role: Role, caption: Str) -> Trace {
  spots = structure.sections.filter_map(section => {
    section.crossing(line).map(crossing => along(section.face, crossing.place))
  })

  Trace { role, caption, spots }
}

fn mark(found: Assessment, failure: Failure) -> Mark {
  joint = found.masonry.joints[failure.joint]
  place = match failure.mode {
    :hinges_inner => 0.0
    :hinges_outer => 1.0
    :slides | :opens => 0.5
  }

  face = found.masonry.face(joint)
  outward = Spot.at(face.to) - Spot.at(face.from)
  away = outward * ((2 * place - 1) / outward.x.hypot(outward.y))
  Mark { mode: failure.mode, joint_name: joint.name(), spot: along(face, place), away }
}

fn along(face: Segment, place: F64) -> Spot {
  Spot.at(face.from) * (1 - place) + Spot.at(face.to) * place
}
