// Lemmas about the vocabulary.

part of vocabulary

// Comparing keys is as good as comparing spellings.
pub proof fn keys_tell_words_apart(
  vocabulary: Vocabulary,
  key: Key,
  hash: Hash,
  spelling: [Key],
  id: WordId,
) {
  require vocabulary.identifies(key, hash, spelling), vocabulary.has(id)
  claim (vocabulary.key_of(id) == key) == (vocabulary.word(id) == spelling)
}

proof fn putting_keeps_table(slots: [Key], chunks: [Key], key: Key, at: Int) {
  require is_table(slots, chunks), is_reached(slots, word_hash(spelling_in(chunks, key)), at)
  require slots[at] == vacant or slots[at] == key
  require is_key_in(chunks, key)
  require every other in slots {
    if other != vacant and spelling_in(chunks, other) == spelling_in(chunks, key) { other == key }
  }

  claim is_table(slots.with_item_at(at, key), chunks)

  unfold is_table(slots, chunks)
}

pub proof fn chunks_lose_no_byte(one: [u8], other: [u8]) {
  require not one.has(0xff), not other.has(0xff), chunked(one) == chunked(other)
  claim one == other

  prove every at in 0..max(one.size, other.size) {
    padded_byte(one, at) == padded_byte(other, at)
  } by {
    chunks_keep_byte(one, other, at)
  }

  shorter = min(one.size, other.size)
  prove padded_byte(one, shorter) == padded_byte(other, shorter)
}

pub proof fn chunks_keep_byte(one: [u8], other: [u8], at: Int) {
  require chunked(one) == chunked(other), 0 <= at < max(one.size, other.size)
  claim padded_byte(one, at) == padded_byte(other, at)

  eight_lose_no_byte(one, at / 8 * 8, at % 8)
  eight_lose_no_byte(other, at / 8 * 8, at % 8)
}

proof fn eight_lose_no_byte(bytes: [u8], at: Int, k: Int) {
  require 0 <= k < 8
  claim u8.wrap(eight_at(bytes, at) >> (8 * k)) == padded_byte(bytes, at + k)
}
