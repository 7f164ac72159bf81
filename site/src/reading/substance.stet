// What a letter says, apart from its tone.
import time { Date }
import unicode
import ./consequences { Consequence, consequences_among, consequences_in, find_threats }
import ./facts { facts_among, facts_in }
import ./letter { Letter }
import ./splitting { sentence_spans, spans_among }
import ./words { Span, Token, tokenize }

pub data Terms { facts: List<Text>, consequences: List<Consequence> }

// The text is read both as a whole, and sentence by sentence as the page shows it. The two can
// differ where a line has no full stop, and either may be right. Only the first sees the date in
// "dated 15⏎March", and only the second sees the threat in "I would rather not⏎A late fee will
// apply".
pub data Substance { whole: Terms, sentences: List<Terms>, spans: List<Span>, figures: List<Char> }

pub fn Substance.new(text: Str) -> Substance {
  claim result.whole.facts == facts_in(text) and result.whole.consequences == consequences_in(text)
  claim result.spans == sentence_spans(text) and result.sentences.size == result.spans.size
  claim every at, span in result.spans {
    result.sentences[at] == terms_in(text[span.start..span.end])
  }

  tokens = tokenize(text)
  spans = spans_among(text, tokens)
  Substance {
    whole: terms_among(text, tokens),
    sentences: spans.map(span => terms_in(text[span.start..span.end])),
    spans,
    figures: text.char_list().filter(char => is_figure(char)),
  }
}

fn is_figure(char: Char) -> Bool { unicode.category(char) is :decimal_number | :currency_symbol }

fn terms_in(text: Str) -> Terms { terms_among(text, tokenize(text)) }

fn terms_among(text: Str, tokens: [Token]) -> Terms {
  Terms { facts: facts_among(text, tokens), consequences: consequences_among(find_threats(tokens)) }
}

pub fn Substance.shown_facts(self) -> List<Text> { @sentences.flat_map(terms => copy terms.facts) }

pub fn Substance.shows(self, consequence: Consequence) -> Bool {
  @sentences.any(terms => terms.consequences.has(consequence))
}

// Whether either way of reading the text finds a consequence in it.
pub fn threatens(text: Str) -> Bool {
  substance = Substance(text)
  not substance.whole.consequences.is_empty() or Consequence.all.any(it => substance.shows(it))
}

// In each sentence, this finds just the facts and consequences that the page does, on any day.
pub proof fn agrees_with_the_page(text: Str, day: Date, at: Size, consequence: Consequence) {
  claim if Substance(text) returns ours and Letter(text, day) returns page {
    ours.sentences.size == page.sentences.size
      and if page.sentences.get(at) is some(sentence) {
        ours.sentences[at].facts == facts_among(sentence.text, sentence.tokens)
          and ours.sentences[at].consequences.has(consequence)
            == sentence.threats.any(threat => threat.consequence == consequence)
      }
  }
}
