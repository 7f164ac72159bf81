// Everything that's been written about one unpaid invoice.
import json { Json }
import time { Date }
import ./tone/draft { Draft }

pub data Reminder { key id: Int, sent: Date, text: Text }
pub Reminder is Json

pub data Chase { reminders: List<Reminder> = [], draft: Draft = Draft("") }
pub Chase is Json
