// Undo and Redo.
part of game

var history = versions.History<Marking>.new()

pub live can_undo = @history.can_undo()
pub live can_redo = @history.can_redo()

pub fn undo() { travel((edit marking) => @history.undo(edit marking)) }

pub fn redo() { travel((edit marking) => @history.redo(edit marking)) }

fn travel(step: fn(edit Marking) -> Bool) {
  catch_up_and_end_drag()
  if @is_finished { return }
  edit current = @dig else return
  var marking = current.marking()
  if not step(edit marking) { return }
  ink_before = copy current.ink
  current.restore(marking)
  carry_advice(:restore, ink_before, current)
  save()
}
