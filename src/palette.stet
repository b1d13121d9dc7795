// Every color that a picture can have. Pictures hold swatches and not colors, so nothing can blend.

pub type RainLevel = Int where 0 <= it < 12

// Six levels reach the radar's limit, and four more show true speeds beyond it.
pub type WindLevel = Int where 0 <= it < 10

// A step of ground wind or of beam height.
pub type Shade = Int where 0 <= it < 10

// What the answer says of a pixel.
pub table Mark   | color: u32 | label: Str {
  trustworthy    | 0x1d3a32   | "can be trusted"
  out_of_range   | 0xb9b9c0   | "out of range"
  blocked        | 0x7a5a3c   | "blocked by a hill"
  partly_blocked | 0xd2a56a   | "partly blocked"
  weakened       | 0xf0503c   | "weakened by rain"
  too_high       | 0x4aa3f0   | "beam too high"
  too_wide       | 0xffd83d   | "beam too wide"
  wrapped        | 0xe64fd8   | "wrapped"
  crosswind      | 0x7ef0d0   | "crosswind, reads low"
  unseen         | 0x565c78   | "no echo, wind unseen"
}

pub type Swatch =
  | paper
  | ink
  | guide
  | missing
  | missing_stroke
  | missing_halo
  | missing_coast
  | no_echo
  | rain(RainLevel)
  | calm
  | toward(WindLevel)
  | away(WindLevel)
  | mark(Mark)
  | speed(Shade)
  | height(Shade)
  | hill
  | track
  | coast

const rain_colors: [u32; 12] = [
  0x34507e, 0x3f7fbf, 0x4fb8d8, 0x4cc978, 0x1f9e3c, 0xa6d435, 0xf7e532, 0xf7a524, 0xec5a1c,
  0xbf1424, 0xe24bd0, 0x8e3fd6,
]

const toward_colors: [u32; 10] = [
  0xc2e8b8, 0x8fd6a0, 0x55bf98, 0x22a39c, 0x1482b0, 0x1a5cc0, 0x3a30a8, 0x6648dc, 0x9678f2,
  0xc9b8ff,
]

const away_colors: [u32; 10] = [
  0xfcd59a, 0xfbb269, 0xf68c45, 0xe9602f, 0xd0342a, 0xa01430, 0x701050, 0xb0207a, 0xe048a8,
  0xff9cd6,
]

const speed_colors: [u32; 10] = [
  0x1b2a55, 0x2a4a86, 0x2f74a0, 0x2f9e9a, 0x6cc070, 0xd6d84a, 0xf5a83c, 0xe86a34, 0xc82c4c,
  0xf7c4e0,
]

const height_colors: [u32; 10] = [
  0x10243c, 0x1a3856, 0x244c70, 0x30628a, 0x3e78a2, 0x528eb6, 0x6aa4c8, 0x86b8d8, 0xa2cae4,
  0xbedcf0,
]

// What's drawn on top of a map. Each has its own gray for where it lies over missing data, so that
// it hides none.
pub table Overlay | usual: Swatch | gray: Swatch {
  pin_stroke      | :ink          | :missing_stroke
  pin_halo        | :paper        | :missing_halo
  coast           | :coast        | :missing_coast
}

pub fn Overlay.over(self, under: Swatch) -> Swatch {
  if under == :missing { @gray } else { @usual }
}

pub spec fn Swatch.says_missing(self) -> Bool {
  self is :missing | :missing_stroke | :missing_halo | :missing_coast
}

// As 0xrrggbb.
pub fn Swatch.color(self) -> u32 {
  match self {
    :paper => 0xffffff
    :ink => 0x22262e
    :guide => 0xdde4f0
    :missing => 0x85858c
    :missing_stroke => 0x3e3e44
    :missing_halo => 0xcfcfd4
    :missing_coast => 0x583858
    :no_echo => 0x0d1326
    :rain(level) => rain_colors[level]
    :calm => 0xfaf6dc
    :toward(level) => toward_colors[level]
    :away(level) => away_colors[level]
    :mark(mark) => mark.color
    :speed(shade) => speed_colors[shade]
    :height(shade) => height_colors[shade]
    :hill => 0x9a7448
    :track => 0xff7a2e
    :coast => 0xff00ff
  }
}

pub proof fn a_color_has_one_meaning(a: Swatch, b: Swatch) {
  claim a.color() <= 0xffffff
  claim if a.color() == b.color() { a == b }
}
