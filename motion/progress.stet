// What it means for a run to keep to its path. Only claims use this, and it's never compiled.

import ../geometry/plane { Point }
import ../geometry/segment { Segment }
import ./chain { has_true_angles }
import ./path { length_of, traces }
import ./stepper { Step }

// A place on the path: the position of a leg, and a distance from that leg's start.
pub spec data Station { leg: Int, along: F64 }

// Whether a step may go from here to there. It never goes back, and never past a corner.
pub spec fn Station.leads_to(self, next: Station) -> Bool {
  (next.leg == @leg and next.along >= @along) or (next.leg == @leg + 1 and next.along == 0.0)
}

// Whether the leader is at this station, and faces along its leg. A corner belongs to the leg that
// follows it.
pub spec fn is_at(step: Step, station: Station, legs: [Segment]) -> Bool {
  leg = legs.get(station.leg) else return false
  leg.has_point(step.leader, station.along)
    and (station.along < leg.length() or station.leg == legs.size - 1)
    and identical(step.traveled, length_of(legs[..station.leg]) + station.along)
    and has_true_angles(leg.direction(), step.poses)
}

pub spec fn keeps_to_path(path: [Point], rounding: F64, steps: [Step], has_arrived: Bool) -> Bool {
  any legs: List<Segment> {
    traces(legs, path, rounding) and keeps_to(legs, steps, has_arrived)
  }
}

// Whether the leader is on a leg at each step, and takes the legs in order, with a step at each
// corner. Being at the last point isn't enough to have arrived, since the path may be a loop.
pub spec fn keeps_to(legs: [Segment], steps: [Step], has_arrived: Bool) -> Bool {
  any stations: List<Station> {
    stops_at(stations, legs, steps) and (not has_arrived or ends_at_end(stations, legs))
  }
}

pub spec fn stops_at(stations: [Station], legs: [Segment], steps: [Step]) -> Bool {
  stations.size == steps.size
    and are_in_order(stations)
    and every index, step in steps { is_at(step, stations[index], legs) }
}

pub spec fn are_in_order(stations: [Station]) -> Bool {
  first = stations.first() else return false
  identical(first, Station { leg: 0, along: 0.0 })
    and every index in 1..stations.size { stations[index - 1].leads_to(stations[index]) }
}

spec fn ends_at_end(stations: [Station], legs: [Segment]) -> Bool {
  station = stations.last() else return false
  leg = legs.last() else return false
  station.leg == legs.size - 1 and station.along == leg.length()
}
