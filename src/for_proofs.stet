// What proved.stet needs to know about a Globe, whose fields it can't see. No call uses these.

part of globe

internal fn Globe.is_flying(self) -> Bool {
  claim if result { @is_moving() }

  @motion is some(Motion { course: :flight(_), .. })
}

internal fn Globe.viewport(self) -> Viewport {
  claim identical(@limits, Limits(@options(), result))

  @limits.viewport
}

internal fn Globe.is_in_run(self) -> Bool { @run is not none }

// Returns the view that a jump to this one would show.
internal fn Globe.limit(self, view: View) -> View {
  claim if identical(view, @view()) { result == view }

  @limits.limit(view)
}

// Once a coast or a flight is over, it stays over.
internal proof fn Globe.a_motion_stays_over(self, early: Duration, late: Duration) {
  require early <= late

  claim if @motion is some(was) {
    spec (first, last) = (early - was.started, late - was.started)
    first <= last and (not was.course.is_over(first) or was.course.is_over(last))
  }
}
