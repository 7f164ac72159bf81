# Reviews

Bugs 1, 2, 3, 11 and 12 have since been mended, and so has "Please pay special attention" in bug 19.
The others are still open. The owner has answered every question here: terms in her signature no
longer outrank the day that she asked for, and all the rest stays as it is.

## 8 January 2027, at 3adb82c

I tried about 300 ordinary letters against the reader, the ladders and **Start from my last
reminder**. On the page I tried double clicks, Undo and its keys, two tabs, reloads, full storage, a
save cut short, odd invoice numbers, extreme dates and sums, and random sessions. Nothing panicked,
long letters weren't slow, and no proved claim failed. A failed or unreadable save was reported.

Each case below was seen on the page. Today is Monday 1 March 2027, and the invoice is Tom's, number
1042, for £850. "The request" is "Please pay £850 for invoice 1042 by 15 March." README.md warns
that unusual phrasing can be misread, but I'd call the phrasing in these bugs ordinary.

### Bugs, worst first

**1. Starting from a reminder turns a warning into a demand that she never made.**
- Input: the last reminder is the request, and then "If this goes to court, you must pay my costs as
  well." Press Start from my last reminder.
- Right: the second sentence is left out, or else comes over with its condition. The page never adds
  a consequence that she hasn't chosen, and README.md says that a warning is left out.
- Seen: the letter is the request and "You must pay my costs as well.", and is **Ready to send**.
  "If I add a late fee, you must pay £890" likewise becomes "You must pay £890.", though the fifth
  check holds that one back.

**2. A letter that never asks to be paid is rated ready.**
- Input: "Invoice 1042 for £850 is overdue. Could you send me a payment update by 15 March?"
- Right: not ready. It asks for news, as "Please reply" does, and SPEC.md says that a letter with no
  direct request is never ready.
- Seen: **Ready to send**, with "Asks directly. Nobody could miss what you want." So are "Please
  send me the payment status by 15 March" and "I need payment information by 15 March" in its place.

**3. A letter with no due date, or with two, is rated ready.**
- Input: "Please pay £850 for invoice 1042.", and then any one of "I must pay my printer by 15
  March.", "Your next invoice is due on 15 March." or "Invoice 1043 is due on 15 March."
- Input: "Please pay £850 for invoice 1042 by 15 March, and 29 March at the very latest." Or end it
  "by 15 March, or by 2pm on 29 March at the latest." or "by March 15–20."
- Right: not ready, by SPEC.md. The first three give Tom no day to pay this invoice by, and
  README.md's limit covers only another date inside the request. The others give him two days.
- Seen: each is **Ready to send**, with "Has a definite due date. Monday 15 March 2027."

**4. A reminder's plain deadline is missed, so moving it isn't flagged.**
- Input: a reminder sent on 25 February says "Please pay £850 by 2pm on 8 March." Write the request.
- Right: it's flagged for quietly moving 8 March, as SPEC.md asks, and as it is with "5pm".
- Seen: **Ready to send**, with "You haven’t set one before." The reminder shows "no deadline", and
  the list says "Chase now" a week early. The same happens with "by 5 pm on 8 March", "not later
  than 8 March", "by Mon. 8 March", "by the due date of 8 March" and "Please pay the £850 we agreed
  by 8 March". A draft with "by 2pm on 15 March" is told "No due date".

**5. A deadline is read as the wrong day, and the page writes that day into the letter.**
- Input: a reminder sent on 18 February says "Please pay £850 by Monday (15 March)." Write the
  request, and press Say so openly.
- Right: the reminder is due on 15 March, and the letter keeps to it, so there's nothing to flag.
- Seen: the reminder is "due 22 February", the list says "Chase now", and the letter is flagged. The
  press adds "This extends the deadline of Monday 22 February 2027, which has passed.", which is
  untrue, and the letter is then ready. "By Monday 15th" is read as 22 February too.

**6. Starting from a reminder cuts off part of a request that's no warning.**
- Input: the last reminder is "Please pay £850 for invoice 1042 by 15 March by cheque, or a bank
  transfer, or I will add a late fee." Press Start from my last reminder.
- Right: only the late fee goes. That's what the page tells her that it left out.
- Seen: "Please pay £850 for invoice 1042 by 15 March by cheque.", which is **Ready to send**.
  "Please pay £850 (invoice 1042; the cover) by 15 March, or I will add a late fee." becomes "Please
  pay £850 (invoice 1042.", without its date.

**7. Tuning garbles what she's asking for.** Each input is followed by one press of Firmer. The right
answer is a wording that asks for the same thing, or no such rung.
- "Please pay £850 for invoice 1042 by 15 March, preferably 10 March." ends "by 15 March, 10 March."
- "Could you pay at least £400, ideally £850, for invoice 1042 by 15 March?" asks for "at least
  £400, £850,".
- 'Please pay £850 for invoice 1042, the "Maybe Baby" cover, by 15 March.' names 'the " Baby" cover'.
- Those three are then **Ready to send**. "Would you mind if I added a late fee?" becomes "Could you
  please if I added a late fee?"

**8. Saving Details silently takes back another tab's change.**
- Input: open Details in a second tab. In the first, change the total to 950 and save. A minute
  later, in the second, change only the client, and save.
- Right: the total stays £950, or she's told of the clash. README.md allows a lost change only when
  two saves come within a few milliseconds.
- Seen: the total is £850 again, with no notice, and Undo doesn't cover details.

**9. After Mark as sent, Ctrl+Z puts wording that she'd discarded into the next letter.**
- Input, in Chromium: paste "Please pay £580 by 15 March." into the letter. Select it all, and paste
  "Please pay £850 by 15 March." over it. Press Mark as sent, and then Ctrl+Z.
- Right: the filing is taken back, as with the Undo button, or else nothing happens.
- Seen: the reminder stays filed, and the blank letter becomes "Please pay £580 by 15 March."

**10. A heading in capitals counts as losing her temper.**
- Input: the request and her name, and below them "PAYMENT DETAILS" and a sort code. Or the line
  "INVOICE 1042" above "Please pay £850 by 15 March."
- Right: it's ready, and scores 60, since a heading isn't an outburst.
- Seen: "Not ready" and "Loses its temper", with a score of 77.

### For the owner to decide

README.md names each of these, or they follow from its rules, but each could hurt her.

- **Should a reminder's consequence come over?** The ticket says that the press fills the letter from
  the reminder, with its amounts, dates and numbers as written. The page leaves warnings out, and the
  last closing note asked you to confirm that. Bugs 1 and 6 come with that choice, and so do these:
  - The whole request can go. "Payment of £850 for invoice 1042 is due by 15 March, after which a
    late fee will apply." leaves nothing. Nor does "To avoid a late fee please pay…" with no comma,
    or a request for "the A Day in Court cover", which has no warning.
  - Other threats come over, and are ready: "If you don't, I will cancel the contract." and "After
    that I will add a £40 fee."
- **Should a wrong amount beside the right one pass?** "Please pay £580 for invoice 1042 by 15 March,
  as the total is £850." is ready. So is "The total is £580. Please pay by 15 March.", after one
  press of Add what’s missing.
- **Should a price keep a condition that has no "pay" in it?** One press of Firmer turns "If you use
  cash, please pay £800 by 15 March." into "Please pay £800 by 15 March."
- **Should a second Ctrl+Z after the press remove the reminder?** Paste a reminder, start from it,
  and press Ctrl+Z twice in the field. The reminder goes, with no notice. Type one letter, and Redo
  can't bring it back. The ticket says that nothing she does to the letter changes that reminder.
- **Should quoted mail count as naming an old deadline?** With "> Please pay by 22 February." quoted
  below her signature, moving that deadline to 15 March isn't flagged.
- The limits that you've accepted still let these be ready: "by 15 March or as soon as you can", a
  separate "Don't worry if not.", and a request whose only date is in "the sketches due on 15 March".

## 8 January 2027, a second look, at 84212d8

I looked where the review above didn't: at the ladders of statements, apologies and warnings, the
temper check, the steps-up verdict, the presses that mend a check, and a reminder's payment terms.
That took about 300 more letters, on the built page in Chromium. These held up: a book of 300
invoices, midnight, other time zones, a frozen tab, the Back button, Ctrl+Z and Escape inside
dialogs, double clicks on Add, and no-break spaces. Nothing panicked, and no proved claim failed.

The day, the invoice and "the request" are as above. No code has changed since that review, so its
ten bugs are still open, and these are numbered on from them.

### Bugs, worst first

**11. Firmer tells the client that he has already paid.**
- Input: "Perhaps you have already paid invoice 1042.", and then the request. Pick the first
  sentence, and press Firmer.
- Right: a wording that concedes no more than hers, or no such rung. Tuning is meant to change tone,
  and this gives Tom her word in writing that the debt is settled.
- Seen: "You have already paid invoice 1042.", and the letter is **Ready to send**, with its score up
  from 53 to 60. The top rung is "To be clear, you have already paid invoice 1042." One press also
  turns "Maybe the invoice never reached you." into "The invoice never reached you.", and two turn
  "Hopefully the payment is already on its way." into "The payment is already on its way."

**12. An overdue invoice is listed as waiting, for a deadline that she never set.**
- Input: a reminder sent on 8 February says "Invoice 1042 is overdue. My terms are payment within 30
  days of the invoice date." Open Invoices. Then write the request, and press Say so openly.
- Right: "Chase now", and nothing to flag. The 30 days ran from the invoice's date, and the reminder
  says that they're over.
- Seen: "Waiting until 10 March" and "0 to chase now". The letter is flagged, and the press adds
  "This extends my earlier deadline of Wednesday 10 March 2027." It's then **Ready to send**, and
  tells Tom that he isn't late yet.
- "Please pay £850 by 22 February. I will invoice the second cover by 30 March." likewise gives
  "Waiting until 30 March". "Please pay £850 within 14 days of 1 February." is due on 22 February,
  and not on the 15th.

**13. Add it gives a letter a second due date, and rates it ready.**
- Input: "Please pay £850 for invoice 1042 by 22-Mar-2027." The check says "No due date". Press Add
  it, with the day that it suggests.
- Right: her date is read, or she's asked to rewrite it, as with "03/04/2027". By README.md, a letter
  that wants payment by two days has no definite due date, and so by SPEC.md it's never ready.
- Seen: "…by 22-Mar-2027. Payment is due by Monday 8 March 2027." is **Ready to send**. The same
  happens with "by 22/3", "by COB 22 March" and "by the twenty-second of March".
- As in bug 4, a reminder's "by 8/3", "within 7 calendar days" or "within thirty days" shows as "no
  deadline", so moving it isn't flagged.

**14. Plain abuse is rated ready, and the page says that it found no insults.**
- Input: the request, and then "Fuck you.", "You are a useless idiot and a cheat.", "What the fuck is
  wrong with you?" or "I'm really furious."
- Right: "Loses its temper", as with "I am furious." Sounding furious is half of what SPEC.md says
  that the page is for.
- Seen: each is **Ready to send**, with "No shouting or insults were found." It scores 60, as the
  request does alone. Yet "Hope you've had enough rest over the break." does lose its temper, at 76.

**15. A letter that gives up the late fee is said to step up.**
- Input: the request is the last reminder. Write it again, and then "There will be no need for a late
  fee." or "I will happily drop the late fee."
- Right: it holds steady or backs down, and has no consequence.
- Seen: "Steps up", from 60 to 69, and "A late fee" is marked as in her letter. "You will not be
  charged a late fee." and "I'd prefer not to add a late fee." step up too, to 65.

**16. A friendly closing line is flagged as undoing her deadline.**
- Input: the request is the last reminder. Write it again, and then "I'd love to work together again
  at some point."
- Right: it's ready and holds steady. The date is the same, and that line isn't about payment.
- Seen: "Not ready", "Backs down" to 40, and "This tells them that there’s no hurry." The line has no
  other rung. "Call me whenever you like." does the same, and "I cannot accept payment whenever it
  suits you.", which says the opposite, is flagged too.

**17. One step of tuning throws away a condolence, or breaks a payment link.** Each input is
followed by one press of Firmer. The right answer keeps what she said, or has no such rung.
- "I'm so sorry to hear you have been ill again." becomes "Sorry to chase this."
- "Apologies for the mistake in my last reminder." becomes "I know you are busy, so thank you for
  your attention."
- "Could you pay £850 for invoice 1042 by 15 March at https://pay.example.com/r/Xk7_q-" loses the
  link's last character, and is **Ready to send**. A link that ends in "==" loses both.

**18. A sentence that her mail program wrapped can't be made firm.**
- Input: "I was just wondering if you could maybe pay the outstanding amount of⏎£850 for invoice 1042
  by 15 March?", where ⏎ is a line break. Press Firmer until it stops.
- Right: the seven rungs that it has on one line, where two presses make it ready.
- Seen: three rungs, of which the firmest is "It would be great if you could pay…", at 38. The check
  still says "Only hints" and "Tune the request", and nothing says that the line break is why.

**19. Everyday ways of asking are missed, and one that doesn't ask passes.**
- Input: "Please ensure that invoice 1042 for £850 is paid by 15 March.", "Could you now pay £850 for
  invoice 1042 by 15 March?" or "Please clear invoice 1042 (£850) by 15 March."
- Right: ready, since each asks for payment with no hedge.
- Seen: "Not ready", with "Nothing here plainly asks them to pay." But, as in bug 2, "Invoice 1042
  for £850 is due by 15 March. Please pay special attention to my new bank details." is ready.

Bug 9 can also be reached without Mark as sent. Paste "Please pay £580.", press the Undo button, and
paste the request. Press Ctrl+Z twice, and Ctrl+Shift+Z twice. The request doesn't come back, and
the letter is "Please pay £580.Please pay £580."

### For the owner to decide

- **Should the terms in her signature outrank the day that she asked for?** A reminder sent on 8
  February says "Please pay £850 by Friday.", with "Terms: payment due within 30 days" below her
  name. README.md says to go by the later, so the list has "Waiting until 10 March", and doesn't
  tell her to chase for nearly four weeks after that Friday.
- **Should words that change the sum count in the fifth check?** "Please pay £850 + VAT for invoice
  1042 by 15 March." and "Please pay half of the £850…" are both ready, though neither asks for
  what's owed.
- **Should a two-digit year need its apostrophe?** "By 15 Mar 26" is ready, as 15 March 2027.
  README.md puts "15 March '26" in 2026, which has gone by.
