// Counts sounds or symbols by their numbers, and finds the winner of a vote.

import ./limits { max_count }
import ./model { are_distinct, beats, favorite, vote }

// Counts small numbers. It lists those that it met, so clearing it costs no more than counting did.
pub data Tally { counts: List<u32>, keys: List<u32> = [] }

// `keys` has every number whose count isn't 0, so `clear` misses none.
pub spec fn Tally.is_clearable(self) -> Bool {
  (every key in @keys { key < @counts.size })
    and every key, count in @counts { count == 0 or @keys.has(key) }
}

// It has counted just these, and lists each once.
pub spec fn Tally.has_counted(self, added: [u32]) -> Bool {
  @is_clearable()
    and are_distinct(@keys)
    and (every key in @keys { @counts[key] > 0 })
    and (every key in added { key < @counts.size and @counts[key] > 0 })
    and every key, count in @counts { count == added.count(each => each == key) }
}

pub inline fn Tally.add(edit self, key: u32, earlier: ProofOnly<List<u32>>) {
  proved require @has_counted(earlier) and key < @counts.size and earlier.size < max_count
  claim @has_counted(earlier + [key]) and @counts.size == old @counts.size

  if @counts[key] == 0 { @keys.push(key) }
  @counts[key] += 1
}

pub fn Tally.clear(edit self) {
  proved require @is_clearable()
  claim @has_counted([]) and @counts.size == old @counts.size

  for key in @keys { @counts[key] = 0 }
  @keys.clear()
}

pub spec fn name_of(sound: u32?, sounds: [Text]) -> Text? {
  if sound is some(id) { sounds.get(id) } else { none }
}

pub spec fn names_of(cast: [u32], sounds: [Text]) -> [Text] {
  require every id in cast { id < sounds.size }

  cast.map(id => sounds[id])
}

// The sound with the most votes. A tie doesn't overrule the inherited sound. Any other tie goes by
// the sounds' text, so that the order of the examples doesn't matter.
pub fn winner(votes: Tally, inherited: u32?, sounds: [Text], cast: ProofOnly<List<u32>>) -> u32 {
  proved require votes.has_counted(cast) and cast.size > 0
  proved require votes.counts.size == sounds.size and are_distinct(sounds)
  proved require if inherited is some(sound) { sound < sounds.size }
  claim result < sounds.size
  claim every sound in votes.keys { votes.counts[sound] <= votes.counts[result] }
  claim sounds[result] == vote(names_of(cast, sounds), name_of(inherited, sounds))

  spec heard = names_of(cast, sounds)
  prove every id in 0..sounds.size { votes.counts[id] == heard.count_of(sounds[id]) } by {
    names_count_alike(cast, sounds, id)
  }

  var best = votes.keys[0], most = votes.counts[best]
  for done, sound in votes.keys {
    invariant best < votes.counts.size and most == votes.counts[best] and most > 0
    invariant every i in 0..done { not beats(heard, sounds[votes.keys[i]], sounds[best]) }

    count = votes.counts[sound]
    if count > most or (count == most and sounds[sound] < sounds[best]) {
      best = sound
      most = count
    }
  }

  prove every i in 0..heard.size { not beats(heard, heard[i], sounds[best]) } by {
    prove votes.keys.has(cast[i])
  }

  if inherited is some(sound) and votes.counts[sound] == most { sound } else { best }
}

pub proof fn names_count_alike(cast: [u32], sounds: [Text], id: Int) {
  require are_distinct(sounds), 0 <= id < sounds.size, every each in cast { each < sounds.size }
  claim names_of(cast, sounds).count_of(sounds[id]) == cast.count(each => each == id)
}
