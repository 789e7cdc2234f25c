// The marks of a trial, which are kept in a list from the oldest to the newest.
import json { Json }
import ./marks { Mark, mark_of }

// A mark is the player's own unless Auto rock made it.
pub data PencilMark { cube: Int, is_bone: Bool, is_auto: Bool = false }
pub PencilMark is Json

// A cube shows its ink, or else its pencil.
pub fn shown_mark(ink: Mark, pencil: [PencilMark], cube: Int) -> Mark {
  if ink != :open { return ink }
  found = pencil.first_where(mark => mark.cube == cube) else return :open
  mark_of(found.is_bone)
}

// Each pencil mark has a cube to itself, with no ink on it.
pub spec fn fits_beside(pencil: [PencilMark], ink: [Mark]) -> Bool {
  every later, mark in pencil {
    ink.get(mark.cube) == :open and every earlier in 0..later { pencil[earlier].cube != mark.cube }
  }
}

pub fn without(pencil: [PencilMark], cube: Int) -> List<PencilMark> {
  pencil.filter(mark => mark.cube != cube)
}
