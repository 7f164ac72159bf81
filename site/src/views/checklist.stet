// The five things that a letter needs before it's ready, and a way to mend each.
import icons { Icon }
import time { Date }
import ../desk
import ../ledger/account { Account }
import ../reading/calendar { day_and_month, day_month_and_year, in_full }
import ../reading/letter { Letter }
import ../review/additions
import ../review/matching { Finding, Matching }
import ../review/readiness { Flaw }
import ../review/undoing { Undoing, standing_deadline }
import ../tone/casing { capitalized }
import ../tuning

pub view Checklist() {
  <ul class="checklist" aria-label="Before you send">
    <RequestCheck/>
    <DueDateCheck/>
    <DeadlineCheck/>
    <TemperCheck/>
    <InvoiceCheck/>
  </ul>
}

view Check(title: Str, detail: Str, is_met: Bool = false, children: view()) {
  <li class="check" class.met={is_met}>
    <Icon name={if is_met { icons.circle_check } else { icons.flag }}/>
    <div>
      <h3>{title}</h3>
      <p>{detail}</p>
      <div class="mends">children()</div>
    </div>
  </li>
}

view RequestCheck() {
  match desk.review.request {
    :direct(_) => <Check is_met title="Asks directly" detail="Nobody could miss what you want."/>
    :indirect(at) => {
      <Check title="Only hints" detail="Your request leaves room to do nothing.">
        <button class="link" on.click={tuning.select(at)}>"Tune the request"</button>
      </Check>
    }
    :missing => {
      <Check title="No direct request" detail="Nothing here plainly asks them to pay.">
        <button class="link" on.click={tuning.add(additions.plain_request)}>"Add a request"</button>
      </Check>
    }
  }
}

view DueDateCheck() {
  match desk.review.due {
    :definite(day) => <Check is_met title="Has a definite due date" detail="{in_full(day)}."/>
    :flawed(at, flaw) => {
      <Check title="The due date isn’t definite" detail={explain_flaw(flaw)}>
        if explain_years(desk.letter) is some(hint) { <p>{hint}</p> }
        if flaw is :hedged | :waived {
          <button class="link" on.click={tuning.select(at)}>"Tune the hedge"</button>
        } else {
          <button class="link" on.click={tuning.rewrite(at)}>"Rewrite the date"</button>
        }
      </Check>
    }
    :missing => {
      <Check title="No due date" detail="Name the day that you want to be paid by.">
        suggested = additions.suggested_due_date(desk.earlier, desk.today)
        <DueDateForm key={suggested} suggested={suggested}/>
      </Check>
    }
  }
}

fn explain_flaw(flaw: Flaw) -> Text {
  match flaw {
    :hedged => "It’s hedged, so it reads as a suggestion."
    :waived => "You name a day, but also say that there’s no hurry."
    :past => "That day has already gone by."
    :two_days(first, second) =>
      "It wants payment by both {in_full(first)} and {in_full(second)}. Keep to one."
    :far_off(day) => explain_taken(day_month_and_year(day))
    :unclear(:relative | :no_month) =>
      "It depends on when they read it. Name the day and the month."
    :unclear(:month_end) => "The end of a month can be read loosely. Name the day."
    :unclear(:ambiguous) => "That could mean two days. Name one, and spell out its month."
    :unclear(:wrong_weekday) => "The weekday doesn’t match the date."
    :unclear(:impossible) => "There’s no such day in the calendar."
  }
}

fn explain_years(letter: Letter) -> Text? {
  dates = letter.lost_to_year()
  if dates.is_empty() or letter.definite_due() is not none { return none }
  taken = dates.map(date => {
    year = date.assumed_year else panic("its year was assumed")
    if date.day is some(day) { day_month_and_year(day) } else { "{year}" }
  })

  explain_taken(taken.join(" and "))
}

fn explain_taken(days: Str) -> Text {
  "With no year given, the page took {days}. You can write the year."
}

view DueDateForm(suggested: Date?) {
  var due = suggested

  <form on.submit={if @due is some(day) { tuning.add(additions.due_date_sentence(day)) }}>
    <input type="date" aria-label="Due date" required value={edit @due}/>
    <button class="link">"Add it"</button>
  </form>
}

view DeadlineCheck() {
  if desk.review.undoing is some(undoing) {
    at = undoing.culprit(desk.letter) else return
    <Check title="Undoes an earlier deadline" detail={explain_undoing(undoing)}>
      if additions.acknowledgment(undoing) is some(sentence) {
        <button class="link" on.click={tuning.add(sentence, after: at)}>"Say so openly"</button>
      } else {
        <button class="link" on.click={tuning.select(at)}>"Tune that sentence"</button>
      }
    </Check>
  } else if standing_deadline(desk.earlier) is some(standing) {
    <Check
      is_met
      title="No deadline quietly undone"
      detail="Reminder {standing.reminder} said {day_and_month(standing.due)}."
    />
  } else {
    <Check is_met title="No deadline quietly undone" detail="You haven’t set one before."/>
  }
}

fn explain_undoing(undoing: Undoing) -> Text {
  now: Text = match undoing.change {
    :reset(due) => "This says {day_and_month(due)}, as if they hadn’t missed it."
    :extended(due) => "This quietly gives them until {day_and_month(due)}."
    :shortened(due) => "This quietly brings it forward to {day_and_month(due)}."
    :waived => "This tells them that there’s no hurry."
  }

  "Reminder {undoing.standing.reminder} said {day_and_month(undoing.standing.due)}. {now}"
}

view TemperCheck() {
  if desk.review.outburst is some(at) {
    <Check title="Loses its temper" detail="They’ll answer the anger instead of the invoice.">
      <button class="link" on.click={tuning.select(at)}>"Tune the outburst"</button>
    </Check>
  } else {
    <Check is_met title="Keeps its temper" detail="No shouting or insults were found."/>
  }
}

view InvoiceCheck() {
  matching = desk.review.matching
  detail = explain_matching(matching, desk.letter, desk.account)

  if matching.is_met() {
    <Check is_met title="Matches the invoice" detail={detail}/>
  } else if matching.is_paid {
    <Check title="Doesn’t match the invoice" detail={detail}/>
  } else {
    <Check title="Doesn’t match the invoice" detail={detail}>
      if additions.missing_figures(matching, desk.account) is some(sentence) {
        <button class="link" on.click={tuning.add(sentence)}>"Add what’s missing"</button>
      } else if matching.to_correct() is some(at) {
        <button class="link" on.click={tuning.rewrite(at)}>
          if is_request(desk.letter, at) { "Correct the request" } else { "Correct the figure" }
        </button>
      }
    </Check>
  }
}

fn is_request(letter: Letter, at: Size) -> Bool { letter.sentences[at].asks_for_payment() }

fn explain_matching(matching: Matching, letter: Letter, account: Account) -> Text {
  if matching.is_paid { return "This invoice is paid, so there’s nothing to chase." }
  var parts = List<Text>()
  if account.owed() is some(owed) {
    parts.push(explain_finding(matching.amount, letter, "amount", "{owed.text()} is owed"))
  }

  if account.details.has_number() {
    right = "this is invoice {account.details.number}"
    parts.push(explain_finding(matching.number, letter, "invoice number", right))
  }

  if parts.is_empty() { "There’s no number or total to check." } else { parts.join(" ") }
}

// `right` says what the invoice has, as in "£850 is owed".
fn explain_finding(finding: Finding, letter: Letter, kind: Str, right: Str) -> Text {
  match finding {
    :fine => "{capitalized(right)}."
    :wrong(at, written) => {
      source = if is_request(letter, at) { "request" } else { "letter" }
      "Your {source} says {written.join(" and ")}, but {right}."
    }
    :missing([]) => "The letter gives no {kind}, though {right}."
    :missing(written) | :only_others(_, written) =>
      "The letter gives only {written.join(" and ")}, but {right}."
  }
}
