// What it means for a run to keep to its path. Only claims use this, and it's never compiled.

import ../geometry/plane { Point }
import ../geometry/segment { Segment }
import ./chain { has_true_angles }
import ./legs { traces }
import ./section { Section, as_sections, length_of }
import ./stepper { Step }

// A place on the path: the position of a section, and a distance from that section's start.
pub spec data Station { section: Int, along: F64 }

// Whether a step may go from here to there. It never goes back, and never skips the start of a
// section.
pub spec fn Station.leads_to(self, next: Station) -> Bool {
  (next.section == @section and next.along >= @along)
    or (next.section == @section + 1 and next.along == 0.0)
}

// Whether the leader is at this station, and faces along its section. A corner belongs to the
// section that follows it.
pub spec fn is_at(step: Step, station: Station, sections: [Section]) -> Bool {
  section = sections.get(station.section) else return false
  section.has_point(step.leader, station.along)
    and (station.along < section.length() or station.section == sections.size - 1)
    and identical(step.traveled, length_of(sections[..station.section]) + station.along)
    and has_true_angles(section.facing_at(station.along), step.poses)
}

pub spec fn keeps_to_path(
  path: [Point],
  float_error: F64,
  steps: [Step],
  has_arrived: Bool,
) -> Bool {
  any legs: List<Segment> {
    traces(legs, path, float_error) and keeps_to(as_sections(legs), steps, has_arrived)
  }
}

// Whether the leader is on a section at each step, and takes the sections in order, with a step at
// the start of each. Being at the last point isn't enough to have arrived, since the path may be a
// loop.
pub spec fn keeps_to(sections: [Section], steps: [Step], has_arrived: Bool) -> Bool {
  any stations: List<Station> {
    stops_at(stations, sections, steps) and (not has_arrived or ends_at_end(stations, sections))
  }
}

pub spec fn stops_at(stations: [Station], sections: [Section], steps: [Step]) -> Bool {
  stations.size == steps.size
    and are_in_order(stations)
    and every index, step in steps { is_at(step, stations[index], sections) }
}

pub spec fn are_in_order(stations: [Station]) -> Bool {
  first = stations.first() else return false
  identical(first, Station { section: 0, along: 0.0 })
    and every index in 1..stations.size { stations[index - 1].leads_to(stations[index]) }
}

spec fn ends_at_end(stations: [Station], sections: [Section]) -> Bool {
  station = stations.last() else return false
  section = sections.last() else return false
  station.section == sections.size - 1 and station.along == section.length()
}
