// Decodes the wanted photons of any number of blocks into one list.

import parallel
import ./batches { max_held_blocks }
import ./block_reader { Found }
import ./cutting { between }
import ./decoded { photons_or_refusal, has_photons_of }
import ./events { Event, EventCount }
import ./marks { Room }
import ./meaning { block_photons, is_photon_block, photon_count_of }
import ./photon_list { Photons }
import ./refusals { Damaged }

// The wanted photons of one block, by their numbers within it.
pub data Selection { found: Found, start: EventCount, end: EventCount }

pub spec fn Selection.photons(self) -> [[Event]] {
  between(block_photons(@found.block.bytes), @start, @end)
}

pub spec fn Selection.fits(self) -> Bool { @start < @end <= photon_count_of(@found.block.bytes) }

spec fn photons_of_selections(selections: [Selection]) -> [[Event]] {
  selections.flat_map(selection => selection.photons())
}

spec fn are_sound(selections: [Selection]) -> Bool {
  every selection in selections { is_photon_block(selection.found.block.bytes) }
}

// Selections are held for as long as they can be, since the range may yet be refused. A bad bit
// stream is kept until the end, so that it's only reported if nothing else is wrong.
pub type Gatherer { photons: Photons, held: List<Selection> = [], refusal: Damaged? = none }
  // What it holds doesn't grow with the number of blocks.
  claim @held.size <= 4096
  claim every selection in @held { selection.fits() }

// Whether every selection that it has been given is of a sound block, and if so, their photons.
pub spec fn Gatherer.is_sound(self) -> Bool { @refusal is none and are_sound(@held) }
pub spec fn Gatherer.lists(self) -> [[Event]] { @photons.lists() + photons_of_selections(@held) }

pub fn Gatherer.new() -> Gatherer {
  claim result.is_sound() and result.lists() == []

  Gatherer { photons: Photons() }
}

pub fn Gatherer.add(edit self, take selection: Selection) {
  proved require selection.fits()
  claim @is_sound()
    == ((old self).is_sound() and is_photon_block((old selection).found.block.bytes))
  claim if @is_sound() { @lists() == (old self).lists() + (old selection).photons() }

  if @held.size == max_held_blocks { @decode_held() }
  @held.push(selection)
}

pub fn Gatherer.finish(take self) -> Photons fails Damaged {
  claim succeeds == (old self).is_sound()
  claim if succeeds { result.lists() == (old self).lists() }

  @decode_held()
  if @refusal is some(damaged) { fail damaged }
  take @photons
}

fn Gatherer.decode_held(edit self) {
  claim @held.is_empty() and @is_sound() == (old self).is_sound()
  claim if @is_sound() { @lists() == (old self).lists() }

  if @refusal is none {
    decode_selections(@held, edit @photons) catch damaged { @refusal = damaged }
  }

  @held.clear()
}

// Adds the selections' photons, which are decoded on all cores.
fn decode_selections(selections: [Selection], edit photons: Photons) fails Damaged {
  proved require every selection in selections { selection.fits() }
  claim succeeds == are_sound(selections)
  claim if succeeds {
    photons.lists() == (old photons).lists() + photons_of_selections(selections)
  }

  decoded = parallel.map(
    selections,
    selection => photons_or_refusal(selection.found, Room(selection.found.block.event_count)),
  )
  var of_block = Photons()
  for i, selection in selections {
    invariant are_sound(selections[..i])
      and photons.lists() == (old photons).lists() + photons_of_selections(selections[..i])

    prove has_photons_of(decoded[i], selection.found.block.bytes)
    decoded[i].contents().unpack(edit of_block)
    proof meaning.photons_fill_the_block(selection.found.block.bytes)
    photons.extend(of_block, selection.start, selection.end)
    prove selections[..i + 1] == selections[..i] + [selection]
  }
}
