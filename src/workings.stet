// The steps that a Globe's public calls share.

part of globe

// Whether neither a hand nor a motion is steering.
internal fn Globe.is_at_rest(self) -> Bool { @motion is none and @gesture.is_idle() }

fn Globe.is_spinning(self) -> Bool { @motion is some(Motion { course: :spin(_), .. }) }

// Returns the goal of a flight that is under way, or else the view on screen.
internal fn Globe.bound_for(self) -> View {
  if @motion is some(Motion { course: :flight(flight), .. }) { flight.to } else { @view() }
}

// Ends any motion and any run of resizes, so that what comes next goes on from the view on screen.
// Every call that begins something new starts with this, and nothing else ends a run.
fn Globe.interrupt(edit self) {
  @motion = none
  @run = none
}

// Does the same, and drops the pointers that are down.
fn Globe.take_over(edit self) {
  @interrupt()
  @gesture = Gesture()
}

// Shows the nearest view that the limits allow. During a run of resizes, only a spin may.
fn Globe.show(edit self, view: View) {
  proved require if @is_spinning() { @limits.allows(view) and view.is_panned_from(@camera.view) }
  proved require @run is none or @is_spinning()

  allowed = @limits.limit(view)
  if allowed != @camera.view { @lag = none }
  @camera = @camera.showing(allowed)
}

// Changes the viewport or the options, with a view and a motion that suit the new ones. Pointers
// that are down take hold afresh.
fn Globe.reframe(edit self, limits: Limits, view: View, motion: Motion?) {
  proved require limits.allows(view)
  proved require if motion is some(next) {
    @motion is some(was) and next.carries_on(was) and next.suits(limits, view)
  }

  camera = Camera(limits.options.lens, limits.options.is_mirrored, limits.viewport, view)
  if not camera.is_same(@camera) { @lag = none }
  @limits = limits
  @camera = camera
  @motion = motion
  @gesture.regrip()
}

// Returns the view that a resize of a photograph mends.
fn Globe.view_to_mend(self) -> View {
  if @run is some(run) { run.view_to_mend(@camera.view) } else { @camera.view }
}

// Returns the run that such a resize leaves. In a drag, a coast or a flight there's none.
fn Globe.run_from(self, began: View) -> Run? {
  if @is_at_rest() { :at_rest(began) } else if @is_spinning() { :in_spin(began) } else { none }
}

fn components(vector: sphere.Vector) -> [F64; 3] { [vector.x, vector.y, vector.z] }
