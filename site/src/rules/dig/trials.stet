// Starting a trial, its idea, and the three ways to end it.
part of dig

pub fn Dig.start_trial(edit self) {
  claim identical(self, Dig { ..old self, has_trial: true })

  @has_trial = true
}

pub fn Dig.idea(self) -> PencilMark? {
  // It's the oldest of the player's own marks.
  claim (result is none) == every mark in @pencil { mark.is_auto }
  claim if result is some(idea) {
    not idea.is_auto and any at, mark in @pencil {
      mark == idea and every earlier in 0..at { @pencil[earlier].is_auto }
    }
  }

  @pencil.first_where(mark => not mark.is_auto)
}

// This does nothing unless there's some pencil.
pub fn Dig.keep_trial(edit self) {
  claim @ink == old @shown() and @pencil.is_empty()
  claim @has_trial == (old @has_trial and old @pencil.is_empty())

  if @pencil.is_empty() { return }
  kept = @shown()
  @drop_trial()
  @ink = kept
}

pub fn Dig.drop_trial(edit self) {
  claim identical(self, Dig { puzzle: old @puzzle, ink: old @ink })

  @pencil = []
  @has_trial = false
}

pub fn Dig.rule_out_idea(edit self) {
  claim if (old @idea()) is some(idea) {
    not @has_trial and every cube, mark in old @ink {
      @ink[cube] == if cube == idea.cube { mark_of(not idea.is_bone) } else { mark }
    }
  } else {
    identical(self, old self)
  }

  idea = @idea() else return
  @drop_trial()
  @put_ink(idea.cube, mark_of(not idea.is_bone))
}

pub fn Dig.is_solved_in_pencil(self) -> Bool {
  claim result == (@has_trial and sure_bone(@shown()) == @puzzle.bone)

  @has_trial and @puzzle.scan.is_solved_by(sure_bone(@shown()))
}
