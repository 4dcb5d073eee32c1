// Many short lists of 10-byte entries, each found by a 32-bit key and kept in one piece.
//
// A directory of cache lines says where each list starts in one large arena. A list takes exactly
// the room that it needs, and the room that it leaves when it grows goes to the next of that size.

// Its low 6 bytes are a tag, and the other 4 a value.
pub type Entry { bytes: [u8; 10] = [0xff; 10] }

// The value of an entry that has never been set.
pub const unset = u32.max_value()

// The tag is in the low 48 bits, and the rest mean nothing.
pub inline fn Entry.tag(self) -> u64 { @bytes.load_le64(0) }

pub inline fn Entry.value(self) -> u32 { @bytes.load_le32(6) }

// It's never 0.
pub type GroupKey = u32

pub const max_group = 255

// `start` is the index of the first entry.
pub data Group { start: u32, size: u8 }

const bucket_size = 7

// The most groups for each bucket. With more, lookups often go on to a second cache line.
const max_load = 4

// This fills a cache line. The groups that don't fit go in the next bucket.
data Bucket {
  words: [u32; 2 * bucket_size] = [0; 2 * bucket_size],  // The keys, and then the starts.
  sizes: [u8; bucket_size] = [0; bucket_size],
  used: u8 = 0,
}

pub type Groups {
  buckets: List<Bucket> = List.filled(4, Bucket {}),
  count: Size = 0,
  // The first isn't used, so that 0 can end a chain.
  pub readonly entries: List<Entry> = [Entry {}],

  // For each size, a chain of the pieces of `entries` that are free. Each begins with the next one.
  free: [u32; max_group + 1] = [0; max_group + 1],
}

pub fn Groups.new() -> Groups { Groups {} }

pub inline fn Groups.prefetch(self, key: GroupKey) { @buckets.prefetch(home(key, @buckets.size)) }

// A group that was never added to is empty.
pub inline fn Groups.find(self, key: GroupKey) -> Group {
  (index, slot) = locate(@buckets, key)
  @buckets[index].group(slot)
}

pub inline fn Groups.entries_of(self, group: Group) -> [Entry] {
  @entries[group.start..Int(group.start) + group.size]
}

pub inline fn Groups.set(edit self, group: Group, at: u8, tag: u64, value: u32) {
  claim @entries.size == old @entries.size and @entries[group.start + at].value() == value
  claim @entries[group.start + at].tag() % (1 << 48) == tag % (1 << 48)
  claim every index, entry in @entries {
    index == group.start + at or entry == (old @entries)[index]
  }

  claim identical(self, Groups { ..old self, entries: @entries })

  edit entry = @entries[Int(group.start) + at]
  entry.bytes.store_le64(0, tag)
  entry.bytes.store_le32(6, value)
}

// Adds room for more entries at the end of a group, as far as `max_group` allows, and the caller
// has to set them. It returns the group's start, which may have changed, and its size before the
// call.
pub inline fn Groups.extend(edit self, key: GroupKey, more: Size) -> Group {
  if @count >= @buckets.size * max_load { @grow() }
  (index, slot) = locate(@buckets, key)
  before = @buckets[index].group(slot)
  size = u8(min(before.size + more, max_group))
  if size == before.size { return before }

  start = @allocate(size)
  if before.size == 0 {
    @count += 1
    @buckets[index].used += 1
  } else {
    @entries.copy_items(before.start, start, before.size)
    @entries[before.start].bytes.store_le32(0, @free[before.size])
    @free[before.size] = before.start
  }

  @buckets[index].set(slot, key, Group { start, size })
  Group { start, size: before.size }
}

inline fn Groups.allocate(edit self, size: u8) -> u32 {
  start = @free[size]
  if start == 0 {
    @entries.grow_by(size, Entry {})
    return u32(@entries.size - size)
  }

  @free[size] = @entries[start].bytes.load_le32(0)
  start
}

// Grows the directory by half, in place. Working down from the top, nearly every group moves up
// into the part that's finished. The few that wouldn't are put back at the end.
simd fn Groups.grow(edit self) {
  smaller_size = @buckets.size
  @buckets.grow_by(smaller_size / 2, Bucket {})
  var postponed = List<(GroupKey, Group)>()
  for from in reverse 0..smaller_size {
    bucket = replace(edit @buckets[from], Bucket {})
    for slot in 0..Int(bucket.used) {
      key = bucket.words[slot]
      var to = home(key, @buckets.size)
      while to >= from and @buckets[to].used == bucket_size { to = next(to, @buckets.size) }
      if to >= from {
        @buckets[to].push(key, bucket.group(slot))
      } else {
        postponed.push((key, bucket.group(slot)))
      }
    }
  }

  for (key, group) in postponed {
    (index, _) = locate(@buckets, key)
    @buckets[index].push(key, group)
  }
}

inline fn Bucket.group(self, slot: Int) -> Group {
  Group { start: @words[bucket_size + slot], size: @sizes[slot] }
}

inline fn Bucket.set(edit self, slot: Int, key: GroupKey, group: Group) {
  (@words[slot], @words[bucket_size + slot], @sizes[slot]) = (key, group.start, group.size)
}

inline fn Bucket.push(edit self, key: GroupKey, group: Group) {
  @set(@used, key, group)
  @used += 1
}

// Returns the bucket and the slot that have the key, or else the unused one where it belongs.
inline fn locate(buckets: [Bucket], key: GroupKey) -> (Int, Int) {
  var index = home(key, buckets.size)
  loop {
    bucket = buckets[index]
    var found: u8 = 0
    for k in 0..8 {
      found |= if (bucket.words[k] == key) | (bucket.words[k] == 0) { u8(1) << k } else { 0 }
    }

    slot = (u32(found) | (1 << bucket_size)).trailing_zeros()
    if slot < bucket_size { return (index, slot) }
    index = next(index, buckets.size)
  }
}

// It takes the key's top bits, so that growing the directory reads and writes it in order.
inline fn home(key: GroupKey, bucket_count: Size) -> Int {
  Int((u64(key) << 32).mul_high(u64(bucket_count)))
}

inline fn next(index: Int, bucket_count: Size) -> Int {
  if index + 1 == bucket_count { 0 } else { index + 1 }
}
