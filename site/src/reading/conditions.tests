import ../helpers { today }
import ./words { quote }

fn hedges(text: Str) -> Text {
  sentence = Sentence.alone(text, today)
  sentence.cues
    .filter(cue => kind_of(cue.tone) == :hedge)
    .map(cue => quote(sentence.text, sentence.tokens, cue.run.start, cue.run.end))
    .join(" / ")
}

test hedges {
  "If you could manage it, please pay."                       => "If you could manage it"
  "Please pay, unless I've got it wrong."                     => "unless I've got it wrong"
  "Please pay, unless your client hasn't paid."               => "unless your client hasn't paid"
  "Please pay, unless the invoice hasn't arrived."            => "unless the invoice hasn't arrived"
  "Please pay, unless you pay monthly."                       => "unless you pay monthly"
  "It is due by 15 March, unless you feel you must wait."     => "unless you feel you must wait"
  "It is due by 15 March, if you could manage it."            => "if you could manage it"
  "Please pay if you can manage it."                          => "if you can manage it"
  "Please pay if possible by 15 March."                       => "if possible"
  "Please pay if you could or I will add a late fee."         => "if you could"
  "Please pay, if that works, or I will add a late fee."      => "if that works"
  "Please pay, or I will add a late fee, if that works."      => "if that works"
  "Please pay it to avoid a late fee if that works."          => "if that works"
  "If that works please pay or I will add a late fee."        => "If that works"
  "Please pay, unless you haven't been paid yourself."        => "unless you haven't been paid yourself"
  "Please pay, unless you can't pay."                         => "unless you can't pay"
  "Please pay, if payment isn't a problem."                   => "if payment isn't a problem"
  "Please pay if you haven't already, if that's doable."      => "if that's doable"
  "I'd be grateful if you could pay, if that's possible."     => "if that's possible"
  "Please pay if you could and let me know if you need help." => "if you could"
  "It would be great if you could pay by 15 March."           => "if you could"
  "It would be great if it was paid by 15 March."             => "if it was paid by 15 March"
}

test "these conditions let nobody off" {
  text = each(
    "Please pay if you didn't already.",
    "Please pay unless you've already done so.",
    "Please pay, and if you've already paid, ignore this.",
    "If your accounts team hasn't paid it yet, please pay.",
    "If invoice no. 1042 (the cover) is still outstanding, please pay.",
    "If you haven't had a chance to pay yet, please pay.",
    "If I haven't received it by 15 March, I will call.",
    "Please pay; if not, I will add a late fee.",
    "Please pay, if not I will add a late fee.",
    "Please pay, and if you don't, I will have no choice but to add a late fee.",
    "Please pay, as I will add a late fee if you ignore this.",
    "If you can't pay by Monday, 15 March, I will add a late fee.",
    "I will add a late fee, unless the money is with me by 15 March.",
    "I'd be grateful if payment could be made by 15 March.",
    "Please pay, and let me know if you can use a card.",
    "Please pay, and let me know if it's okay to post the prints.",
    "Please pay, and let me know if you can't.",
    "If you have any questions, please call.",
  )
  expect hedges(text) == ""
}
