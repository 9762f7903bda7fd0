// Where everything goes on the sheet, in pixels.

pub const panel_width = 384
pub const map_height = 72
pub const chart_height = 72
