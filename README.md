# Setting the Crag

A route setting game, as an HTTP service. Setters place holds on a rock face, and simulated climbers of different sizes work out their own ways up.
