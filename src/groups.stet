// Many short lists of 10-byte entries, each found by a 32-bit key and kept in one piece.
//
// A directory of cache lines says where each list starts in one large arena. A list takes exactly
// the room that it needs, and the room that it leaves when it grows goes to the next of that size.
import hint

// Its low 6 bytes are a tag, and the other 4 a value.
pub type Entry { bytes: [u8; 10] = [0; 10] }

// The tag is in the low 48 bits, and the rest mean nothing.
pub inline fn Entry.head(self) -> u64 { @bytes.load_le64(0) }

pub inline fn Entry.tail(self) -> u32 { @bytes.load_le32(6) }

// It's never 0.
pub type GroupKey = u32

pub const max_group = 255

// `start` is the index of the first entry.
pub data Group { start: u32, size: u8 }

const bucket_size = 7

// This fills a cache line. The groups that don't fit go in the next bucket.
data Bucket {
  words: [u32; 2 * bucket_size] = [0; 2 * bucket_size],  // The keys, and then the starts.
  sizes: [u8; bucket_size] = [0; bucket_size],
  used: u8 = 0,
}

pub type Groups {
  buckets: List<Bucket> = List.filled(4, Bucket {}),
  count: Size = 0,
  entries: List<Entry> = [Entry {}],  // The first isn't used, so that 0 can end a chain.

  // For each size, a chain of the pieces of `entries` that are free. Each begins with the next one.
  free: [u32; max_group + 1] = [0; max_group + 1],
}

pub fn Groups.new() -> Groups { Groups {} }

pub inline fn Groups.prefetch(self, key: GroupKey) { @buckets.prefetch(home(key, @buckets.size)) }

// A group that was never added to is empty.
pub inline fn Groups.find(self, key: GroupKey) -> Group {
  (index, slot) = locate(@buckets, key)
  Group { start: @buckets[index].words[bucket_size + slot], size: @buckets[index].sizes[slot] }
}

pub inline fn Groups.entries_of(self, group: Group) -> [Entry] {
  @entries[group.start..Int(group.start) + group.size]
}

pub inline fn Groups.set(edit self, group: Group, at: u8, head: u64, tail: u32) {
  edit entry = @entries[Int(group.start) + at]
  entry.bytes.store_le64(0, head)
  entry.bytes.store_le32(6, tail)
}

// Adds room for more entries at the end of a group, as far as `max_group` allows, and the caller
// has to set them. It returns the group's start, which may have changed, and its size before the
// call.
pub inline fn Groups.extend(edit self, key: GroupKey, more: Size) -> Group {
  if @count >= @buckets.size * 6 { @grow() }
  (index, slot) = locate(@buckets, key)
  before = Group {
    start: @buckets[index].words[bucket_size + slot],
    size: @buckets[index].sizes[slot],
  }

  size = u8(min(before.size + more, max_group))
  if size == before.size { return before }

  start = @allocate(size)
  if before.size == 0 {
    @count += 1
    @buckets[index].used += 1
  } else {
    @entries.copy_items(before.start, start, before.size)
    @entries[before.start].bytes.store_le32(0, @free[before.size])
    @free[before.size] = before.start
  }

  edit bucket = @buckets[index]
  (bucket.words[slot], bucket.words[bucket_size + slot], bucket.sizes[slot]) = (key, start, size)
  Group { start, size: before.size }
}

inline fn Groups.allocate(edit self, size: u8) -> u32 {
  start = @free[size]
  if start == 0 {
    @entries.grow_by(size, Entry {})
    return u32(@entries.size - size)
  }

  @free[size] = @entries[start].bytes.load_le32(0)
  start
}

fn Groups.grow(edit self) {
  hint.no_inline()
  smaller = replace(edit @buckets, List.filled(2 * @buckets.size, Bucket {}))
  for from in smaller {
    for slot in 0..Int(from.used) {
      var index = home(from.words[slot], @buckets.size)
      while @buckets[index].used == bucket_size { index = next(index, @buckets.size) }
      edit to = @buckets[index]
      to.words[to.used] = from.words[slot]
      to.words[bucket_size + to.used] = from.words[bucket_size + slot]
      to.sizes[to.used] = from.sizes[slot]
      to.used += 1
    }
  }
}

// Returns the bucket and the slot that have the key, or else the unused one where it belongs.
inline fn locate(buckets: [Bucket], key: GroupKey) -> (Int, Int) {
  var index = home(key, buckets.size)
  loop {
    bucket = buckets[index]
    var found: u8 = 0
    for k in 0..8 {
      found |= if (bucket.words[k] == key) | (bucket.words[k] == 0) { u8(1) << k } else { 0 }
    }

    slot = (u32(found) | (1 << bucket_size)).trailing_zeros()
    if slot < bucket_size { return (index, slot) }
    index = next(index, buckets.size)
  }
}

// It takes the key's top bits, so that growing the directory reads and writes it in order.
inline fn home(key: GroupKey, bucket_count: Size) -> Int {
  Int((u64(key) << 32).mul_high(u64(bucket_count)))
}

inline fn next(index: Int, bucket_count: Size) -> Int {
  if index + 1 == bucket_count { 0 } else { index + 1 }
}
