// The steps that a Globe's public calls share.

part of globe

// Whether neither a hand nor a motion is steering.
internal fn Globe.is_at_rest(self) -> Bool { @motion is none and @gesture.is_idle() }

internal fn Globe.is_spinning(self) -> Bool { @motion is some(Motion { course: :spin(_), .. }) }

// Stops, and ends any run of resizes, so that what comes next goes on from the view on screen.
fn Globe.take_over(edit self) {
  @before_resizes = none
  @stop()
}

fn Globe.show(edit self, view: View) {
  proved require if @is_spinning() { @limits.allows(view) and view.is_panned_from(@camera.view) }
  proved require @before_resizes is none or @is_spinning()

  allowed = @limits.limit(view)
  if allowed != @camera.view { @lag = none }
  if @before_resizes is some(first) { @before_resizes = first.panned_to(allowed) }

  @camera = @camera.showing(allowed)
}

fn components(vector: sphere.Vector) -> [F64; 3] { [vector.x, vector.y, vector.z] }
