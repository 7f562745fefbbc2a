// The screen's styles.
import extra/tui { Style }
import ./families { Family }

pub const muted = Style { dim: true }
pub const warning = Style { color: :yellow, bold: true }
pub const alarm = Style { color: :red, bold: true }

// The map paints its own background, so it looks the same on a light terminal.
pub const grass = Style { color: :numbered(243), background: :numbered(233) }
pub const soil = Style { color: :numbered(137), background: :numbered(237) }
pub const cursor = Style { color: :numbered(231), background: :numbered(16), reverse: true }
pub const held = Style { color: :numbered(16), background: :numbered(157) }
pub const taken = Style { color: :numbered(250), background: :numbered(240) }
pub const blocked = Style { color: :numbered(16), background: :numbered(248) }
pub const too_recent = Style { color: :numbered(217), background: :numbered(160) }
pub const too_soon = Style { color: :numbered(16), background: :numbered(172) }

pub fn of_family(family: Family) -> Style {
  Style { color: :numbered(231), background: :numbered(family.color) }
}

// A paler shade of a warning, so that the carried patch stands out from the ground around it.
pub fn under_hand(warned: Style) -> Style {
  Style {
    color: :numbered(16),
    background: :numbered(if warned == too_recent { 203 } else { 221 }),
  }
}
