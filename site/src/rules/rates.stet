// A supplier's rate list, and the rule that prices a call by it.
import json { Json }
import ./units { Prefix, Price, Quality }

// A rate with no quality of its own has its supplier's usual one.
pub data Rate { price: Price, quality: Quality? = none }
pub Rate is Json

pub type RateList = Map<Prefix, Rate>

// Finds the longest of the map's prefixes that `number` begins with.
pub fn longest_prefix<T>(listed: Map<Prefix, T>, number: Prefix) -> Prefix? {
  claim if result is some(found) { listed.has(found) and number.starts_with(found) }
  claim every prefix, _ in listed {
    if number.starts_with(prefix) { result is some(found) and found.size >= prefix.size }
  }

  for length in reverse 1..=number.size {
    if listed.has(number[..length]) { return number[..length] }
  }

  none
}
