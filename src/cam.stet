// A cam that has passed. Only this module can make one, and only a Cam can be reported.
import ./curve { Curve }
import ./design { Design }
import ./solver

// `lifts` has a curve for each of the design's pieces.
pub type Cam { pub readonly design: Design, pub readonly lifts: List<Curve> }

pub fn Cam.new(take design: Design) -> Cam {
  lifts = solver.solve(design)
  Cam { design, lifts }
}
