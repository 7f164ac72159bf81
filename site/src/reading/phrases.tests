import ./words { tokenize }

const sorry = Phrases(["so|very? sorry", "sorry to? to chase"])

expect sorry.end_from(tokenize("Very sorry!"), 0) == 2
expect sorry.end_from(tokenize("Sorry to chase"), 0) == 3
expect sorry.end_from(tokenize("So what"), 0) is none
expect sorry.start_before(tokenize("I am so sorry, Jo"), 4) == 2
expect sorry.start_before(tokenize("I am so sorry, Jo"), 5) is none
expect sorry.skip(tokenize("sorry so sorry Jo"), 0) == 3

expect sorry.find_all(tokenize("Sorry, so sorry")).map(run => (run.start, run.end))
  == [(0, 1), (2, 4)]
