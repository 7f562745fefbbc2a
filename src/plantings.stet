// Every patch of every year. Only this module can change the list, so its rule holds everywhere.
import json { Json }
import time { Date }
import ./families { Family }
import ./patch { Patch, holds }
import ./refusal { Refusal }

pub type Plantings { pub readonly patches: List<Patch> }
  // allow(slow-guard): the file is one gardener's own, and it's read once, at the start.
  claim every i in 0..@patches.size {
    every j in 0..i { not @patches[i].clashes_with(@patches[j]) }
  }

// Reading tests the claim, so a file that was edited by hand can't break it either.
pub Plantings is Json

pub fn Plantings.new() -> Plantings { Plantings { patches: [] } }

// A patch that's being replaced isn't in its own way.
pub fn patch_in_the_way(patches: [Patch], patch: Patch, replacing: Size?) -> Patch? {
  claim (result is none) == is_free(patches, patch, replacing)
  claim if result is some(holder) { is_in_the_way(holder, patches, patch, replacing) }

  for index, other in patches {
    if replacing != some(index) and patch.clashes_with(other) { return other }
  }

  none
}

pub spec fn is_free(patches: [Patch], patch: Patch, replacing: Size?) -> Bool {
  every i in 0..patches.size { replacing == some(i) or not patch.clashes_with(patches[i]) }
}

pub spec fn is_in_the_way(holder: Patch, patches: [Patch], patch: Patch, replacing: Size?) -> Bool {
  patch.clashes_with(holder)
    and any i in 0..patches.size { replacing != some(i) and patches[i] == holder }
}

// Adds the patch, or puts it in place of the one at `replacing`.
pub fn Plantings.put(edit self, patch: Patch, replacing: Size? = none) {
  require if replacing is some(index) { index < @patches.size }

  claim succeeds == is_free(old @patches, patch, replacing)
  claim if fails { @patches == old @patches }
  claim if fails Refusal(reason) { reason is :taken(_) }
  claim if succeeds and replacing is none { @patches == old @patches + [patch] }
  claim if succeeds and replacing is some(index) {
    @patches == (old @patches)[..index] + [patch] + (old @patches)[index + 1..]
  }

  if patch_in_the_way(@patches, patch, replacing) is some(holder) { fail Refusal.taken(holder) }
  if replacing is some(index) { @patches[index] = patch } else { @patches.push(patch) }
}

// Replaces all of the patches at once, so that one can take days that another is giving up.
pub fn Plantings.replace_all(edit self, take patches: List<Patch>) {
  require patches.size == @patches.size

  claim @patches == if succeeds { old patches } else { old @patches }
  claim if fails Refusal(reason) {
    reason is :taken(holder) and any i in 0..(old patches).size {
      (old patches)[i] != @patches[i] and is_in_the_way(holder, old patches, (old patches)[i], i)
    }
  }

  for index, patch in patches {
    invariant every i in 0..index { patches[i] == @patches[i] or is_free(patches, patches[i], i) }

    if patch == @patches[index] { continue }
    if patch_in_the_way(patches, patch, index) is some(holder) { fail Refusal.taken(holder) }
  }

  @patches = patches
}

// Gives the family to each patch of that crop that's still "Other", in every year.
pub fn Plantings.give_family(edit self, crop: Str, family: Family) {
  for edit patch in @patches {
    if patch.family is :other and patch.is_of(crop) { patch.family = family }
  }
}

// Counts the former patches, apart from the one at `replaced`, that now have another family.
pub fn Plantings.count_new_families(self, former: Plantings, replaced: Size?) -> Size {
  require former.patches.size <= @patches.size

  var count = 0
  for index, was in former.patches {
    if replaced != some(index) and @patches[index].family != was.family { count += 1 }
  }

  count
}

pub fn Plantings.remove(edit self, index: Size) {
  require index < @patches.size

  claim @patches == (old @patches)[..index] + (old @patches)[index + 1..]

  @patches.remove(index)
}

// Two crops never hold the same ground on the same day.
pub proof fn one_crop_at_a_time(plantings: Plantings, i: Size, j: Size, x: Int, y: Int, day: Date) {
  require i < plantings.patches.size, j < plantings.patches.size

  claim if holds(plantings.patches[i], x, y, day) and holds(plantings.patches[j], x, y, day) {
    i == j
  }
}
