// What a first visit shows. Its dates follow today's, so the story never goes stale.
import time { Date }
import ./chase { Chase, Reminder }
import ./ledger/account { Account, Details }
import ./ledger/book { Invoice }
import ./reading/calendar { day_and_month }
import ./tone/draft { Draft }

pub fn example_invoice(today: Date) -> Invoice {
  Invoice {
    chase: example_chase(today),
    account: Account(Details { client: "Tom", number: "1042", total: 850 }),
  }
}

fn example_chase(today: Date) -> Chase {
  first = """
    Hi Tom,

    Hope you’re well! So sorry to bother you. Just wondering if you’d had a chance to look at invoice #1042? No rush, I know you’re busy.

    Mina
    """
  second = """
    Hi Tom,

    Sorry to chase this. Invoice #1042 is now overdue. Please pay the £850 by {day_and_month(shifted(today, -7))}. If it isn’t paid by then, I may need to pause work on the next cover.

    Mina
    """
  typed = """
    Hi Tom,

    I’m so sorry to bother you again! I think invoice #1042 for the cover illustration is still unpaid.

    I was just wondering if you could maybe pay the £850 by {day_and_month(shifted(today, 14))}, if that’s okay? No rush at all.

    Honestly, this is getting ridiculous.

    Best wishes,
    Mina
    """
  var draft = Draft("")
  draft.retype(typed)
  Chase {
    reminders: [
      Reminder { id: 1, sent: shifted(today, -35), text: first },
      Reminder { id: 2, sent: shifted(today, -21), text: second },
    ],
    draft,
    is_example: true,
  }
}

fn shifted(day: Date, days: Int) -> Date { day.plus_days(days) else day }
