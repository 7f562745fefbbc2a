import ./helpers { crop, peas }

fn names(search: Str, patches: [Patch]) -> List<Text> {
  matching(search, patches).map(crop => crop.name)
}

test "a crop that she has grown is offered once, as she last entered it" {
  wide = Patch { ..peas(), crop: "PEAS", spacing: Spacing { across: 8, down: 50 } }
  expect matching(" peas ", [peas(), wide]) == [as_grown(wide)]
}

test "an exact name comes first, and a new one last" {
  chickpeas = crop("Chickpeas", :legume, "2026-05-01", "2026-08-01")
  expect names("peas", [chickpeas]) == ["Peas", "Chickpeas"]
  expect names("Pea", [chickpeas]) == ["Chickpeas", "Peas", "Pea"]
}

test "her own crop is found, however its accent was typed" {
  mache = crop("M\u{e2}che", :aster, "2026-09-01", "2026-12-01")
  expect matching("Ma\u{302}che", [mache]) == [as_grown(mache)]
}

test "there's always something to choose" (search: Text) {
  expect not matching(search, []).is_empty()
}

// This is from botany, and not from `usual_crops`, which it checks. A new crop has to be added
// here.
table true_family(name: Str) -> Str {
  "Garlic" or "Leeks" or "Onions"         => "Onion family"          // Allium
  "Beetroot" or "Chard" or "Spinach"      => "Beet family"           // Beta, Spinacia
  "Lettuce"                               => "Lettuce family"        // Lactuca
  "Broccoli" or "Brussels sprouts" or "Cabbage" => "Cabbage family"  // Brassica
  "Cauliflower" or "Kale" or "Turnips"    => "Cabbage family"        // Brassica
  "Radishes" or "Rocket"                  => "Cabbage family"        // Raphanus, Eruca
  "Rhubarb"                               => "Buckwheat family"      // Rheum
  "Carrots" or "Celeriac"                 => "Carrot family"         // Daucus, Apium
  "Parsnips"                              => "Carrot family"         // Pastinaca
  "Parsley"                               => "Carrot family"         // Petroselinum
  "Courgettes" or "Squash" or "Cucumbers" => "Squash family"         // Cucurbita, Cucumis
  "Sweetcorn"                             => "Grass family"          // Zea
  "Broad beans" or "Peas"                 => "Pea family"            // Vicia, Pisum
  "French beans" or "Runner beans"        => "Pea family"            // Phaseolus
  "Basil"                                 => "Mint family"           // Ocimum
  "Potatoes" or "Tomatoes" or "Peppers"   => "Potato family"         // Solanum, Capsicum
  "Strawberries"                          => "Rose family"           // Fragaria
  else                                    => "not in this table"
}

test "every built-in crop is offered in its true family" {
  name = usual_crops[each(0..usual_crops.size)].name
  expect "{name}: {matching(name, [])[0].family.title}" == "{name}: {true_family(name)}"
}
