// Notices when a letter quietly takes back the deadline that an earlier reminder set.
import time { Date }
import ../reading/letter { Letter }

// The deadline that stands. `reminder` counts from 1.
pub data Standing { reminder: Int, due: Date }

// A deadline is extended while it's still running, and reset once it has been missed.
pub type Change = extended(Date) | reset(Date) | shortened(Date) | waived

pub data Undoing { standing: Standing, change: Change }

// The deadline of the latest reminder that set one. A day that had gone by when its reminder was
// sent, as in "invoice 12 (due 1 February)", stands only if there's no other.
pub fn standing_deadline(earlier: [Letter]) -> Standing? {
  claim (result is none) == every letter in earlier { letter.due() is none }
  claim if result is some(standing) {
    1 <= standing.reminder <= earlier.size
      and earlier[standing.reminder - 1].due() == standing.due
      and every later in standing.reminder..earlier.size {
        earlier[later].due() is none
          or (gives_time(earlier[standing.reminder - 1]) and not gives_time(earlier[later]))
      }
  }

  // A deadline that the client had time to meet is only ever replaced by another such.
  claim every at, letter in earlier {
    if gives_time(letter) {
      result is some(standing)
        and standing.reminder > at
        and gives_time(earlier[standing.reminder - 1])
    }
  }

  setting = earlier.find_last_where(letter => letter.due() is some(due) and due >= letter.sent)
  index = try (setting else earlier.find_last_where(letter => letter.due() is not none))
  Standing { reminder: index + 1, due: try earlier[index].due() }
}

// "7 days late" doesn't name a day, even if it happens to add up to that one.
pub fn names_day(letter: Letter, day: Date) -> Bool {
  letter.sentences.any(
    sentence => sentence.dates.any(
      date => date.day == day and date.unclarity is not some(:relative | :no_month)
    )
  )
}

// Moving a deadline is the writer's right. It's only flagged if she doesn't mention the old one.
pub fn find_undoing(letter: Letter, earlier: [Letter]) -> Undoing? {
  // A different deadline that's still to come is always flagged, unless the letter names the one
  // that it replaces.
  claim if standing_deadline(earlier) is some(standing) and letter.due() is some(due) {
    due == standing.due
      or due < letter.sent
      or spells_out(letter, standing.due)
      or (result is some(undoing) and undoing.change != :waived)
  }

  // Keeping to a deadline is never flagged as moving it. Nor is naming it, or quoting a day that
  // has gone by.
  claim if result is some(undoing) and undoing.change != :waived {
    gives_time(letter)
      and letter.due() != undoing.standing.due
      and not spells_out(letter, undoing.standing.due)
  }

  // Once any reminder has set a deadline, "no rush" is always flagged, whatever days are named.
  claim if says_no_rush(letter) and (any reminder in earlier { reminder.due() is not none }) {
    result is not none
  }

  // A flag tells the truth about both letters. It always has a sentence to point at, without which
  // the checklist wouldn't draw it.
  claim if result is some(undoing) {
    standing_deadline(earlier) == undoing.standing
      and is_true_of(undoing, letter)
      and undoing.culprit(letter) is not none
  }

  standing = try standing_deadline(earlier)
  if letter.due() is some(due)
      and due >= letter.sent
      and due != standing.due
      and not names_day(letter, standing.due) {
    return Undoing { standing, change: change_to(due, standing.due, letter.sent) }
  }

  if letter.sentences.any(sentence => sentence.sounds(:waiver)) {
    Undoing { standing, change: :waived }
  } else {
    none
  }
}

spec fn gives_time(letter: Letter) -> Bool { letter.due() is some(due) and due >= letter.sent }

spec fn spells_out(letter: Letter, day: Date) -> Bool {
  any sentence in letter.sentences {
    any date in sentence.dates {
      date.day == day and date.unclarity is not some(:relative | :no_month)
    }
  }
}

spec fn says_no_rush(letter: Letter) -> Bool {
  any sentence in letter.sentences {
    any cue in sentence.cues { cue.tone == :waiver }
  }
}

spec fn is_true_of(undoing: Undoing, letter: Letter) -> Bool {
  old_due = undoing.standing.due
  match undoing.change {
    :extended(due) => letter.due() == due and letter.sent <= old_due < due
    :reset(due) => letter.due() == due and old_due < due and old_due < letter.sent
    :shortened(due) => letter.due() == due and due < old_due
    :waived => says_no_rush(letter)
  }
}

fn change_to(due: Date, old_due: Date, sent: Date) -> Change {
  if due < old_due {
    :shortened(due)
  } else if old_due < sent {
    :reset(due)
  } else {
    :extended(due)
  }
}

// The position of the sentence that does the undoing.
pub fn Undoing.culprit(self, letter: Letter) -> Size? {
  letter.sentences.find_where(sentence => match @change {
    :extended(due) | :reset(due) | :shortened(due) => sentence.is_due_on(due)
    :waived => sentence.sounds(:waiver)
  })
}
