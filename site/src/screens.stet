// Which way a phone is held. These are the queries that site/screens.css gives the same names.
const upright = "(max-width: 47rem) and (orientation: portrait)"
const sideways = "(35rem <= width <= 62rem) and (height <= 30rem)"

pub fn is_upright() -> Bool { Window.matches_media(upright) }

pub fn is_sideways() -> Bool { Window.matches_media(sideways) }
