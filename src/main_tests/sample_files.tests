// Designs as earlier versions of the program saved them, and the outline that two came from.

// As the program wrote it before there were sizes, apart from the spaces.
pub const old_design = `{"section":{"naca":"0012"},"angle":3,"blocks":[[`
  + `{"corner":{"free":{"x":0,"y":2}},`
  + `"side":{"cells":3,"bunching":{"toward":"start","ratio":4},"bend":15,"name":"wall"}},`
  + `{"corner":{"free":{"x":1,"y":2}},`
  + `"side":{"cells":1,"bunching":{"toward":"nowhere","ratio":5},"bend":0,"name":"wall"}},`
  + `{"corner":{"free":{"x":1,"y":3}},`
  + `"side":{"bunching":{"toward":"nowhere","ratio":5},"bend":0,"name":"wall"}},`
  + `{"corner":{"free":{"x":0,"y":3}},`
  + `"side":{"bunching":{"toward":"nowhere","ratio":5},"bend":0,"name":"wall"}}]]}`

// A symmetric wing that has no point at the very nose.
pub const flat_nose = "1 0\n0.3 0.06\n0.0001 0.002\n0.0001 -0.002\n0.3 -0.06\n1 0"

// As the program placed that wing before noses were centered.
pub const uncentered_design = `{"section":{"listed":{"name":"Wing section","points":[`
  + `{"x":1,"y":-0.0020002},{"x":0.299929993,"y":0.058005801},{"x":0,"y":0},`
  + `{"x":0,"y":-0.0040004},{"x":0.299929993,"y":-0.062006201},{"x":1,"y":-0.0020002}]}},`
  + `"angle":0,"blocks":[]}`

// The same wing, as it was placed then if its file ran the other way.
pub const uncentered_reversed = `{"section":{"listed":{"name":"Wing section","points":[`
  + `{"x":1,"y":0.0020002},{"x":0.299929993,"y":0.062006201},{"x":0,"y":0.0040004},`
  + `{"x":0,"y":0},{"x":0.299929993,"y":-0.058005801},{"x":1,"y":0.0020002}]}},`
  + `"angle":0,"blocks":[]}`
