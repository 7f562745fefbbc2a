// Plant families. Relatives share pests and diseases, which is why they take turns on the soil.

// `color` is one of the terminal's 256. None is red or amber, since those are for warnings.
pub table Family | title: Str         | color: u8 {
  allium         | "Onion family"     | 97
  amaranth       | "Beet family"      | 91
  aster          | "Lettuce family"   | 64
  brassica       | "Cabbage family"   | 30
  buckwheat      | "Buckwheat family" | 95
  carrot         | "Carrot family"    | 25
  cucurbit       | "Squash family"    | 22
  grass          | "Grass family"     | 101
  legume         | "Pea family"       | 28
  mint           | "Mint family"      | 66
  nightshade     | "Potato family"    | 55
  rose           | "Rose family"      | 132
  other          | "Other"            | 60
}
