// How a rule is quoted below another. It may be quoted thousands of times, so its long lists are
// cut.

const max_quoted_items = 10

// The rule's words have one space between them, and only its lists have commas.
pub fn shorten(rule: Str) -> Text {
  claim is_shortened(result, rule)

  rule.split(' ').list().map(cut).join(" ")
}

fn cut(list: Str) -> Text {
  claim is_cut(result, list)

  items = list.split(',').list()
  if items.size <= max_quoted_items { return list }
  items[..max_quoted_items].join(",") + ",..."
}

pub spec fn is_shortened(short: [u8], rule: [u8]) -> Bool {
  opaque

  any words: List<Text> {
    short == words.join(" ")
      and words.size == rule.parts(' ').size
      and every at, word in words { is_cut(word, rule.parts(' ')[at]) }
  }
}

spec fn is_cut(short: [u8], word: [u8]) -> Bool {
  items = word.parts(',')
  short == if items.size > 10 { items[..10].join(",") + ",..." } else { word }
}
