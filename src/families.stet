// Plant families. Relatives share pests and diseases, which is why they take turns on the soil.

// How long soil is kept from a family after growing it. No rest means no warnings.
pub type RestYears = Int where 0 <= it <= 99

// `color` is one of the terminal's 256. None is red or amber, since those are for warnings.
pub table Family | title: Str         | color: u8 | usual_rest: RestYears {
  allium         | "Onion family"     | 97        | 3
  amaranth       | "Beet family"      | 91        | 2
  aster          | "Lettuce family"   | 64        | 1
  brassica       | "Cabbage family"   | 30        | 3
  buckwheat      | "Buckwheat family" | 95        | 1
  carrot         | "Carrot family"    | 25        | 3
  cucurbit       | "Squash family"    | 22        | 2
  grass          | "Grass family"     | 101       | 1
  legume         | "Pea family"       | 28        | 2
  mint           | "Mint family"      | 66        | 1
  nightshade     | "Potato family"    | 55        | 3
  rose           | "Rose family"      | 132       | 3
  other          | "Other"            | 60        | 0
}
