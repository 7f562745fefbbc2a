// Crops to choose from. Each is only a starting point for a patch's form.
import unicode
import ./families { Family }
import ./ground { Length }
import ./patch { Patch, Spacing }

pub data Crop { name: Text, family: Family, spacing: Spacing, days: Int }

fn usual(name: Str, family: Family, across: Length, down: Length, weeks: Int) -> Crop {
  Crop { name, family, spacing: Spacing { across, down }, days: weeks * 7 }
}

const usual_crops: List<Crop> = [
  usual("Basil", :mint, 20, 20, 16),
  usual("Beetroot", :amaranth, 10, 30, 12),
  usual("Broad beans", :legume, 20, 20, 18),
  usual("Broccoli", :brassica, 45, 45, 16),
  usual("Brussels sprouts", :brassica, 60, 60, 32),
  usual("Cabbage", :brassica, 45, 45, 20),
  usual("Carrots", :carrot, 5, 20, 14),
  usual("Cauliflower", :brassica, 60, 60, 20),
  usual("Celeriac", :carrot, 30, 40, 24),
  usual("Chard", :amaranth, 30, 40, 26),
  usual("Courgettes", :cucurbit, 90, 90, 18),
  usual("Cucumbers", :cucurbit, 45, 60, 16),
  usual("French beans", :legume, 15, 40, 14),
  usual("Garlic", :allium, 15, 30, 38),
  usual("Kale", :brassica, 45, 45, 36),
  usual("Leeks", :allium, 15, 30, 30),
  usual("Lettuce", :aster, 25, 25, 9),
  usual("Onions", :allium, 10, 30, 20),
  usual("Parsley", :carrot, 20, 20, 28),
  usual("Parsnips", :carrot, 15, 30, 34),
  usual("Peas", :legume, 5, 40, 13),
  usual("Peppers", :nightshade, 40, 40, 20),
  usual("Potatoes", :nightshade, 35, 60, 18),
  usual("Radishes", :brassica, 3, 15, 5),
  usual("Rhubarb", :buckwheat, 90, 90, 260),
  usual("Rocket", :brassica, 10, 20, 7),
  usual("Runner beans", :legume, 20, 60, 20),
  usual("Spinach", :amaranth, 15, 30, 8),
  usual("Squash", :cucurbit, 100, 100, 20),
  usual("Strawberries", :rose, 35, 60, 156),
  usual("Sweetcorn", :grass, 40, 40, 16),
  usual("Tomatoes", :nightshade, 50, 60, 20),
  usual("Turnips", :brassica, 15, 30, 9),
]

// Returns the crops whose names have the search in them. The gardener's own come first, as she last
// entered them. Last comes the search itself as a new crop, unless there's one of that name.
pub fn matching(search: Str, patches: [Patch]) -> List<Crop> {
  name = unicode.trim(search)
  wanted = unicode.name_key(name)
  var found = Map<Text, Crop>()
  for crop in patches.reversed().map(as_grown) + usual_crops {
    key = unicode.name_key(crop.name)
    if key.contains(wanted) and not found.has(key) { found[key] = crop }
  }

  var crops = found.values()
  crops.sort_by(crop => unicode.name_key(crop.name) != wanted)
  if not name.is_empty() and not found.has(wanted) { crops.push(usual(name, :other, 30, 30, 12)) }
  crops
}

pub fn as_grown(patch: Patch) -> Crop {
  Crop {
    name: patch.crop,
    family: patch.family,
    spacing: patch.spacing,
    days: patch.planned_days(),
  }
}
