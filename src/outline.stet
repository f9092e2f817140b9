// Decides which lines name a rule's hiders. A run is a longest stretch of hiders that have the same
// action, and a long one is shortened, so that it doesn't bury those that come after it.
must only panic explicitly

import ./firewall { Rule }
import ./verdicts { Hider }

const max_full_run = 10

// What one line of the report is about.
pub type Topic =
  | hider(Hider)
  | fate(Hider)        // what it does to its packet
  | more(List<Hider>)  // all of a long run but its first and last

pub fn of(hiders: [Hider], rules: [Rule]) -> List<Topic> {
  claim result == topics_for(hiders, rules)

  // Shortening loses no hider, adds none and moves none, and it never mixes allow with deny.
  claim result.flat_map(named_by) == hiders
  claim every topic in result { have_one_action(named_by(topic), rules) }
  claim every topic in result { is_about(topic, hiders) }

  runs = hiders.chunks_by(hider => rules.get(hider.index)?.action)
  var topics = List<Topic>()
  for at, run in runs {
    invariant topics == runs[..at].flat_map(topics_for_run)
    invariant topics.flat_map(named_by) == runs[..at].flat_map(each => each)
    invariant every topic in topics { have_one_action(named_by(topic), rules) }
    invariant every topic in topics { is_about(topic, hiders) }

    topics.append(of_run(run))
  }

  topics
}

fn of_run(run: [Hider]) -> List<Topic> {
  claim result == topics_for_run(run)
  claim result.flat_map(named_by) == run
  claim every topic in result { is_about(topic, run) }

  if run.size <= max_full_run { return run.flat_map(in_full) }
  last = run.size - 1
  in_full(run[0]) + [Topic.more(run[1..last])] + in_full(run[last])
}

fn in_full(hider: Hider) -> List<Topic> { [:hider(hider), :fate(hider)] }

pub spec fn topics_for(hiders: [Hider], rules: [Rule]) -> [Topic] {
  opaque

  hiders.chunks_by(hider => rules.get(hider.index)?.action).flat_map(topics_for_run)
}

spec fn topics_for_run(run: [Hider]) -> [Topic] {
  if run.size <= 10 {
    return run.flat_map(hider => [Topic.hider(hider), :fate(hider)])
  }

  (first, last) = (run[0], run[run.size - 1])
  [:hider(first), :fate(first), :more(run[1..run.size - 1]), :hider(last), :fate(last)]
}

spec fn is_about(topic: Topic, hiders: [Hider]) -> Bool {
  match topic {
    :hider(hider) | :fate(hider) => hiders.has(hider)
    :more(rest) => rest.size > 0 and every hider in rest { hiders.has(hider) }
  }
}

spec fn named_by(topic: Topic) -> [Hider] {
  match topic {
    :hider(hider) => [hider]
    :fate(_) => []
    :more(hiders) => hiders
  }
}

pub spec fn have_one_action(hiders: [Hider], rules: [Rule]) -> Bool {
  every hider in hiders {
    rules.get(hider.index)?.action == rules.get(hiders[0].index)?.action
  }
}
