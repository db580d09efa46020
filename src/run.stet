// Resizes of a photograph in a row make a run. They don't add up, since each one mends the view
// that the first began with.

import ./camera { View }

// Each case holds that view, and says what was going on at the latest resize.
pub type Run = at_rest(View) | in_spin(View)

// Returns the view that the next resize mends. A spin has carried the longitude on, even if it has
// stopped since, so that comes from the screen.
pub fn Run.view_to_mend(self, on_screen: View) -> View {
  match self {
    :at_rest(began) => began
    :in_spin(began) => began.panned_to(on_screen)
  }
}
