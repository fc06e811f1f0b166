// The colors of a sheet of maps.
import ../sweep { Side }

pub const ink = "#222222"
pub const soft_ink = "#555555"
pub const gray = "#8a8a8a"
pub const light_gray = "#bbbbbb"
pub const paper = "#fbfaf6"
pub const border = "#cccccc"
pub const overlap_color = "#7b3294"

pub const group_colors: List<Text> = [
  "#009e73", "#cc3399", "#e69f00", "#0072b2", "#8c510a", "#56b4e9",
]

pub table color_of(side: Side) -> Str {
  :first  => "#0072b2"
  :second => "#d55e00"
}

pub fn group_color(group: Int) -> Str {
  if group < group_colors.size { group_colors[group] } else { gray }
}
