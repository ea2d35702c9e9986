// How far a generator has to be from people. The Checks and the good spots both go by these.
import ./ground

// It keeps 6 m from every canopy and from anyone in the open, for its exhaust.
pub const fume_clearance = 60.0

// It keeps 1 m from the edge of every path. This is measured from the path's middle.
pub const path_clearance = ground.path_width / 2.0 + 10.0
