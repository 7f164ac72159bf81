// The page's state. Views read it, and change it only through the functions here.
import locale
import time { Date }
import ./example { example_chase }
import ./reading/letter { Letter }

pub var today = local_today()
pub var chase = example_chase(local_today())

pub live letter = Letter(@chase.draft.text, @today)

fn local_today() -> Date { locale.local_date(Clock.now()) else time.date(Clock.now()) }
