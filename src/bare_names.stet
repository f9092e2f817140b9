// A bare name is an unreadable address that's spelled like the name of a group of addresses. Its @
// may just have been forgotten, so that group may be in use.
import ./firewall { Firewall, Group }
import ./lists { Item }

pub spec fn is_bare(group: Group, file: Firewall) -> Bool {
  group.kind == :addresses and is_unreadable_in(group.name, file)
}

// Returns the bare names, in the order of their groups.
pub fn find(file: Firewall) -> List<Text> {
  claim every name: Text {
    result.has(name) == any group in file.groups { group.name == name and is_bare(group, file) }
  }

  words = unreadable_words(file)
  file.groups.filter_map(group => {
    if group.kind == :addresses and words.has(group.name) { group.name } else { none }
  })
}

fn unreadable_words(file: Firewall) -> Set<Text> {
  claim every word: Text { result.has(word) == is_unreadable_in(word, file) }

  var words = Set<Text>()
  for rule in file.rules { add_unreadable(edit words, rule.unreadable) }
  for group in file.groups { add_unreadable(edit words, group.items) }
  words
}

fn add_unreadable(edit words: Set<Text>, items: [Frozen<Item>]) {
  claim every word: Text {
    words.has(word) == ((old words).has(word) or has_unreadable(items, word))
  }

  for item in items {
    if item.meaning is :unreadable(_) { words.add(item.word) }
  }
}

// An unreadable address is spelled like the word, in a rule or on any group's line.
spec fn is_unreadable_in(word: Text, file: Firewall) -> Bool {
  opaque

  (any rule in file.rules { has_unreadable(rule.unreadable, word) })
    or any group in file.groups { has_unreadable(group.items, word) }
}

spec fn has_unreadable(items: [Frozen<Item>], word: Text) -> Bool {
  opaque

  any item in items { item.meaning is :unreadable(_) and item.word == word }
}
