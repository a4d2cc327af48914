// Puts a batch together from its statements, and refuses any that the batch can't take.
import ./batch { Batch, Change }
import ./batch_line { Statement }
import ./manifest { Generation }
import ./mistakes { Mistake }
import ./moves { Move, MoveSet }

// What can be wrong with a batch that has no mistake in any line.
pub table Incomplete | message: LogLine {
  cut_short          | "the batch was cut short: it has `begin` but no `end`"
  no_changes         | "the batch has no changes"
}

pub Incomplete is Shown {
  fn text(self) -> LogLine { @message }
}

type Stage = no_begin | begun | ended

// The part of a batch that has been read. Only `finish` gives out its changes.
pub type Draft {
  stage: Stage = :no_begin,
  after: Generation? = none,
  changes: List<Change> = [],
  moving: MoveSet = MoveSet.new(),
  pub readonly statements: ProofOnly<List<Statement>> = proof_only([]),
}
  claim match @stage {
    :no_begin => @statements == listed(@changes) and @after is none
    :begun => @statements == [Statement.begin(@after)] + listed(@changes)
    :ended => @statements == [Statement.begin(@after)] + listed(@changes) + [Statement.end]
  }
  claim @after is not none or not batch.has_moves(@changes)
  claim every move: Move { @moving.has(move) == @changes.has(:move(move)) }
  claim batch.has_no_clash(@changes)
  claim batch.adds_nothing_invisible(@changes)

spec fn listed(changes: [Change]) -> [Statement] { changes.map(change => Statement.change(change)) }

// The statements are all of the batch's changes and no others, either alone or between `begin` and
// `end`. The batch has just the generation that its `begin` gave.
pub spec fn is_whole_batch(statements: [Statement], whole: Batch) -> Bool {
  whole.changes.size > 0
    and ((statements == listed(whole.changes) and whole.after is none)
      or statements == [Statement.begin(whole.after)] + listed(whole.changes) + [Statement.end])
}

pub fn Draft.new() -> Draft {
  claim result.statements.size == 0

  Draft {}
}

pub fn Draft.add(edit self, take statement: Statement) {
  claim if succeeds { @statements == old @statements + [old statement] }

  spec next = @statements + [statement]
  match take statement {
    :begin(after) => {
      if @stage is not :no_begin or not @changes.is_empty() { fail Mistake.late_begin }
      (@stage, @after) = (:begun, after)
    }
    :change(change) => {
      if @stage is :ended { fail Mistake.after_end }
      if change is :add(heading, _) { batch.check_visible(heading) }
      if change is :move(move) {
        if @after is none { fail Mistake.unguarded_move }
        if not @moving.add(move) { fail Mistake.clashing_move }
      }

      @changes.push(change)
    }
    :end => {
      if @stage is not :begun { fail Mistake.stray_end }
      @stage = :ended
    }
  }

  @statements = proof_only(next)
}

// Call this when the input has ended, and not at `end`, since a mistake may follow that.
pub fn Draft.finish(take self) -> Batch {
  claim if succeeds { is_whole_batch(old @statements, result) }
  claim if succeeds {
    result.is_safe_to_repeat()
      and batch.has_no_clash(result.changes)
      and batch.adds_nothing_invisible(result.changes)
  }

  // Input that stops anywhere between `begin` and `end` gives no changes to save.
  claim if (old @statements).any(statement => statement is :begin(_))
      and not (old @statements).has(:end) {
    fails Incomplete.cut_short
  }

  if @stage is :begun { fail Incomplete.cut_short }
  if @changes.is_empty() { fail Incomplete.no_changes }
  Batch { changes: @changes, after: @after }
}

// Makes a batch of one change from the command line, with the checks that a batch's line gets.
pub fn batch_of(take change: Change) -> Batch {
  claim if succeeds { result == Batch { changes: [old change] } }
  claim if succeeds {
    result.is_safe_to_repeat() and batch.adds_nothing_invisible(result.changes)
  }

  var draft = Draft.new()
  draft.add(:change(change))
  draft.finish()
}
