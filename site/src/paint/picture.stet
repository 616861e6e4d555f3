// Paints a scene over the backdrop, from the water up.
import ../scene { Scene }
import ./brush { Brush }
import ./crossings
import ./cyclists
import ./town

// `seconds` drives the small movements that go on while nobody is riding.
pub fn paint(brush: Brush, scene: Scene, seconds: F64) {
  town.paint_ducks(brush, seconds)
  town.paint_windmill(brush, seconds)
  for crossing in scene.crossings { crossings.paint(brush, crossing, seconds) }
  for crossing in scene.crossings { crossings.paint_figures(brush, crossing, seconds) }
  for ribbon in scene.ribbons { cyclists.paint_ribbon(brush, ribbon) }
  for marker in scene.markers { cyclists.paint_marker(brush, marker) }
  for cyclist in scene.cyclists { cyclists.paint(brush, cyclist, seconds) }
}
