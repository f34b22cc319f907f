// The number of the color that style.css gives a server.
pub fn hue_of(server_id: Int) -> Int { (server_id - 1).floor_mod(6) + 1 }
