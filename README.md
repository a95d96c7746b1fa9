# xattr
A Stet package that attaches named values, such as an origin or a text encoding, to the files of a simulated volume in memory. Files with the same labels share the blocks that hold them, so a million such files take no more blocks than one.

Add it to your program with `stet add PATH_TO_THIS_FOLDER local/xattr`.

```stet
import local/xattr { Volume }

fn main() {
  var volume = Volume(blocks: 1000)
  file = volume.create_file()
  volume.set(file, "user.encoding", "utf-8")
  if volume.get(file, "user.encoding") is some(value) { Console.print(value.utf8_lossy()) }
}
```

demo/main.stet goes on to sharing and running out of room. Build it with `stet build demo/main.stet -o tmp/demo`, and run tmp/demo.

| Call | What it does |
|-|-|
| `Volume(blocks, block_size: 4096, record_size: 128)` | Makes an empty volume. A block has 64 to 65,536 bytes, and a record has from 16 up to a block's size. |
| `create_file()`, `delete_file(file)`, `has_file(file)`, `file_count()` | Manage files. Use a `File` only with the volume that made it. |
| `set(file, name, value)` | Adds an attribute or replaces its value. A name is any text, and a value any bytes. |
| `get(file, name)` | Returns a copy of the value, or none. |
| `remove(file, name)` | Removes an attribute, and returns whether it was there. |
| `names(file)` | Lists the names, in the order of their bytes. |
| `place_of(file, name)` | Returns `:record`, `:attribute_block` or `:own_blocks`, or none. |
| `attribute_block(file)` | Returns the bytes of the file's attribute block, or none. |
| `used_blocks()`, `free_blocks()` | Count blocks. Records don't take any. |

A call that fails changes nothing. It fails with:
- `:no_such_file` if the file has been deleted.
- `:no_space` if the result wouldn't fit on the volume, even in the blocks that the change frees. `remove` can fail this way too, since a file that stops sharing a block may need one of its own.
- `:too_many_attributes` if the file's entries don't fit in its record and one block, even with every value of over 40 bytes moved out. With the default sizes, that's 77 names of 10 bytes with long values, or 174 with values of 10 bytes.

## Where a value goes
An attribute's entry takes 4 bytes, plus its name and its value. Places depend only on the file's current attributes, so changing one can move another.
1. **The record** takes the smallest entries that fit in its spare bytes, which are all but 14 of them.
2. **The attribute block** takes the rest. Identical blocks are found by hashing, compared in full, and stored once.
3. If that block would overflow, values get **their own blocks**, longest first, until it doesn't. Such an entry has 40 bytes in place of its value: the size and the SHA-256 digest. Identical long values are stored once too.

Ties go to the earlier name. The byte formats are at the top of storage/entries.stet and storage/records.stet.

## Speed
These are rough times per call from bench/main.stet, on one core. A change takes time in proportion to the size of the file's entries, and of any long value that it stores or frees.

| A million files, each with | Blocks | `set` | `get` |
|-|-:|-:|-:|
| The same 3 small labels | 0 | 20 ns | 15 ns |
| The same 6 labels | 1 | 160 ns | 25 ns |
| The same 20 labels | 1 | 420 ns | 50 ns |
| The same 4 labels, one of them of 10 KB | 4 | 330 ns | 130 ns |
| A 512-byte block that no other file shares | 1,000,000 | 550 ns | 90 ns |

## What's proved, and what's tested
**Proved,** for calls that return:
- A `set`, `remove` or `delete_file` that fails leaves every record, block and count as it was. So after a refused replacement, the old value reads as it did before.
- None of those three changes a byte of another file's record.
- `delete_file` fails only if the file doesn't exist.

**Only tested,** against a plain model on small, crowded volumes, and by examples that go up to a million files:
- Values read back, and go where the rules above say.
- A change to one file leaves alone the blocks and long values that it shared with others.
- The same attributes give the same block bytes, in any order and on any volume with the same block and record sizes.
- Identical blocks and values are stored once, none is leaked, and a change is refused only if its result wouldn't fit.

**Checked at run time:** the indexes and sums that aren't proved safe, and the sizes given to `Volume`. A bad one panics.

**Assumed:** no two long values have the same SHA-256 digest. That comes from Stet's `sha256`, which is marked experimental. The hash that finds copies is XXH64, and values crafted to collide in it slow `set` and `remove` down, but are never confused.
