// Why a patch can't have the ground or the dates that she asks for.
import ./patch { Patch }

pub type Refusal =
  | outside_beds
  | no_room_for_a_plant
  // This has the patch that's already on that ground.
  | taken(Patch)
  | end_of_calendar
  // This has a follow-on crop on the dates that `w` would give it.
  | follow_on_outside_beds(Patch)

pub fn Refusal.message(self) -> Text {
  match self {
    :outside_beds => "A patch has to lie inside one bed."
    :no_room_for_a_plant => "Not one whole plant fits at this spacing."
    :taken(holder) => "That ground is taken: {holder.crop}, {holder.stay.label()}."
    :end_of_calendar => "That's the end of the calendar."
    :follow_on_outside_beds(moved) =>
      "A follow-on crop wouldn't be inside a bed in {moved.stay.first.year}: {moved.crop}."
  }
}
