// Shorthand that the other tests share.
import ./grid { Spot }

pub fn spot(name: Str) -> Spot { grid.parse_spot(name) else panic("not a spot") }
