// Turns drags and pinches into views of a sphere, seen from outside or from within.

pub module

import ./src/sphere

pub type Degrees = sphere.Degrees

pub type Latitude = sphere.Latitude

pub type Place = sphere.Place
