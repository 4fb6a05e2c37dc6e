// A lemma for showing that a loop ends, since what it has left to do gets smaller.

pub proof fn subset_is_smaller<K: Key>(part: SpecSet<K>, whole: SpecSet<K>) {
  require every key in part.keys() { whole.has(key) }
  claim part.size() <= whole.size()
  claim every key in whole.keys() { part.has(key) or part.size() < whole.size() }

  pigeonhole(part.keys(), key => key, whole.keys())
}
