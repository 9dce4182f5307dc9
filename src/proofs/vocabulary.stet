// Lemmas about the vocabulary.

part of vocabulary

// Comparing keys is as good as comparing spellings.
pub proof fn keys_tell_words_apart(
  vocabulary: Vocabulary,
  key: Key,
  hash: Hash,
  spelling: [Key],
  id: WordId,
) {
  require vocabulary.identifies(key, hash, spelling), vocabulary.has(id)
  claim (vocabulary.key_of(id) == key) == (vocabulary.word(id) == spelling)

  unfold is_table(vocabulary.slots, vocabulary.chunks)
}

proof fn putting_keeps_table(slots: [Key], chunks: [Key], key: Key, at: Int) {
  require is_table(slots, chunks), is_reached(slots, word_hash(spelling_in(chunks, key)), at)
  require slots[at] == vacant or slots[at] == key
  require is_key_in(chunks, key)
  require every other in slots {
    if other != vacant and spelling_in(chunks, other) == spelling_in(chunks, key) { other == key }
  }

  claim is_table(slots.with_item_at(at, key), chunks)

  after = slots.with_item_at(at, key)
  unfold is_table(slots, chunks)
  unfold is_table(after, chunks)
  prove every hash: Hash {
    every i in 0..slots.size {
      if is_reached(slots, hash, i) { is_reached(after, hash, i) }
    }
  }
}

proof fn more_chunks_keep_table(slots: [Key], chunks: [Key], more: [Key]) {
  require is_table(slots, chunks)
  claim is_table(slots, chunks + more)
  claim every key in slots { spelling_in(chunks + more, key) == spelling_in(chunks, key) }

  unfold is_table(slots, chunks)
  unfold is_table(slots, chunks + more)
  prove every key in slots { spelling_in(chunks + more, key) == spelling_in(chunks, key) }
}

pub proof fn chunks_lose_no_byte(one: [u8], other: [u8]) {
  require not one.has(0xff), not other.has(0xff), chunked(one) == chunked(other)
  claim one == other

  prove every at in 0..max(one.size, other.size) {
    padded_byte(one, at) == padded_byte(other, at)
  } by {
    start = at / key_size * key_size
    prove chunk_at(one, start) == chunked(one)[at / key_size] == chunk_at(other, start)
    unfold chunk_at(one, start)
    unfold chunk_at(other, start)
    eight_lose_no_byte(one, at / 8 * 8, at % 8)
    eight_lose_no_byte(other, at / 8 * 8, at % 8)
    prove at / 8 * 8 == start or at / 8 * 8 == start + 8
    prove eight_at(one, at / 8 * 8) == eight_at(other, at / 8 * 8)
  }

  shorter = min(one.size, other.size)
  prove padded_byte(one, shorter) == padded_byte(other, shorter)
  prove one.size == other.size
  prove every at, byte in one { padded_byte(other, at) == byte }
}

proof fn eight_lose_no_byte(bytes: [u8], at: Int, k: Int) {
  require 0 <= k < 8
  claim u8.wrap(eight_at(bytes, at) >> (8 * k)) == padded_byte(bytes, at + k) by { cases k }
}
