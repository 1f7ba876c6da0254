// A route, as its setter designed it.
import ./rock { Hold }

pub type RouteName = Text where 1 <= it.char_count() <= 80

pub data Route { name: RouteName, holds: List<Hold> }
