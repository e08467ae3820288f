// The channels' courses and the culverts. A culvert that ends in a channel adds to that channel's
// course, so the two are worked out together, and nothing reads a course before it's whole.
import ./channel { Channel, Water }
import ./course { Course }
import ./geometry { Point }
import ./terrain { Culvert, Terrain }
import ./units { Level }

// A culvert as it's drawn, between two points on the map.
pub data Pipe { from: Point, to: Point, sill: Level }

pub type Waterways {
  pub readonly courses: List<Course>,  // one for each channel
  pub readonly culverts: List<Culvert>,
}

// Returns the patches that a culvert's end opens onto, and opens any channel that it's in.
fn open_end(end: Point, terrain: Terrain, water: Water, edit courses: List<Course>) -> Set<Size> {
  var patches = Set<Size>()
  for point in terrain.openings_at(end) {
    site = terrain.site_at(point, water) else panic("it's on the map")
    patches.extend(site.patches)
    for edit course in courses { patches.add(course.admit(point, terrain) else continue) }
  }

  patches
}

pub fn Waterways.new(
  terrain: Terrain,
  water: Water,
  channels: [Channel],
  pipes: [Pipe],
) -> Waterways {
  var courses = channels.map(each => Course(each, terrain)), culverts = List<Culvert>()
  for pipe in pipes {
    inlet = open_end(pipe.from, terrain, water, edit courses)
    outlet = open_end(pipe.to, terrain, water, edit courses)

    // The two sides of one end are joined too, even if the water can't go by way of the other end.
    opened = inlet.union(outlet).keys()
    for i, from in opened {
      culverts.append(opened[i..].map(to => Culvert { from, to, sill: pipe.sill }))
    }
  }

  Waterways { courses, culverts }
}
