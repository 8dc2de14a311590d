{"section":{"listed":{"name":"Wing section","points":[{"x":1,"y":-0.0020002},{"x":0.299929993,"y":0.058005801},{"x":0,"y":0},{"x":0,"y":-0.0040004},{"x":0.299929993,"y":-0.062006201},{"x":1,"y":-0.0020002}]}},
"angle":0,"blocks":[
[{"corner":{"on_wing":0.4990099243049062},"side":{"cells":16,"bunching":{"toward":"start","ratio":12},"bend":0}},
 {"corner":{"on_wing":0.37425744322867965},"side":{"bunching":{"toward":"start","ratio":30},"bend":0}},
 {"corner":{"free":{"x":0.25,"y":2}},"side":{"bunching":{"toward":"nowhere","ratio":5},"bend":90,"name":"inlet"}},
 {"corner":{"free":{"x":-1.75,"y":0}},"side":{"cells":24,"bunching":{"toward":"end","ratio":30},"bend":0}}],
[{"corner":{"on_wing":0.37425744322867965},"side":{"cells":24,"bunching":{"toward":"nowhere","ratio":5},"bend":0}},
 {"corner":{"on_wing":0},"side":{"bunching":{"toward":"start","ratio":30},"bend":0}},
 {"corner":{"free":{"x":1.25,"y":2}},"side":{"bunching":{"toward":"nowhere","ratio":5},"bend":0,"name":"top"}},
 {"corner":{"free":{"x":0.25,"y":2}},"side":{"bunching":{"toward":"end","ratio":30},"bend":0}}],
[{"corner":{"on_wing":0},"side":{"cells":24,"bunching":{"toward":"start","ratio":10},"bend":0}},
 {"corner":{"free":{"x":4,"y":-0.0020002}},"side":{"bunching":{"toward":"start","ratio":30},"bend":0,"name":"outlet"}},
 {"corner":{"free":{"x":4,"y":2}},"side":{"bunching":{"toward":"end","ratio":4},"bend":0,"name":"top"}},
 {"corner":{"free":{"x":1.25,"y":2}},"side":{"bunching":{"toward":"end","ratio":30},"bend":0}}],
[{"corner":{"on_wing":0.4990099243049062},"side":{"cells":24,"bunching":{"toward":"start","ratio":30},"bend":0}},
 {"corner":{"free":{"x":-1.75,"y":0}},"side":{"bunching":{"toward":"nowhere","ratio":5},"bend":90,"name":"inlet"}},
 {"corner":{"free":{"x":0.25,"y":-2}},"side":{"bunching":{"toward":"end","ratio":30},"bend":0}},
 {"corner":{"on_wing":0.6242574432286796},"side":{"cells":16,"bunching":{"toward":"end","ratio":12},"bend":0}}],
[{"corner":{"on_wing":0.6242574432286796},"side":{"bunching":{"toward":"start","ratio":30},"bend":0}},
 {"corner":{"free":{"x":0.25,"y":-2}},"side":{"bunching":{"toward":"nowhere","ratio":5},"bend":0,"name":"bottom"}},
 {"corner":{"free":{"x":1.25,"y":-2}},"side":{"bunching":{"toward":"end","ratio":30},"bend":0}},
 {"corner":{"on_wing":0},"side":{"cells":24,"bunching":{"toward":"nowhere","ratio":5},"bend":0}}],
[{"corner":{"on_wing":0},"side":{"bunching":{"toward":"start","ratio":30},"bend":0}},
 {"corner":{"free":{"x":1.25,"y":-2}},"side":{"bunching":{"toward":"start","ratio":4},"bend":0,"name":"bottom"}},
 {"corner":{"free":{"x":4,"y":-2}},"side":{"bunching":{"toward":"end","ratio":30},"bend":0,"name":"outlet"}},
 {"corner":{"free":{"x":4,"y":-0.0020002}},"side":{"cells":24,"bunching":{"toward":"end","ratio":10},"bend":0}}]]}
