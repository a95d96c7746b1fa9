# xattr
This Stet package attaches attributes to the files of a simulated volume in memory. An **attribute** is a name and a value, such as `user.encoding` and "utf-8". The package's claims and tests also call it a label. Files with the same attributes share the blocks that hold them, so a million such files take no more blocks than one. A volume can be saved as bytes, and opened in a later run.

## Getting started
Make a program, and add the package to it:

```sh
stet new photos tool empty
cd photos
stet add PATH_TO_THIS_FOLDER local/xattr
```

Put this in src/main.stet. Then `stet run src/main.stet` prints `utf-8`.

```stet
import local/xattr { Volume }

fn main() {
  var volume = Volume(blocks: 1000)
  file = volume.create_file()
  volume.set(file, "user.encoding", "utf-8")
  if volume.get(file, "user.encoding") is some(value) { Console.print(value.utf8_lossy()) }
}
```

A longer example shares blocks and then runs out of room. To see it, run `stet run demo/main.stet` in this folder.

## The calls
| Call | What it does |
|-|-|
| `Volume(blocks, block_size: 4096, record_size: 128)` | Makes an empty volume. A block has 64 to 65,536 bytes, and a record has from 16 up to a block's size, so blocks of under 128 bytes need a `record_size` too. |
| `create_file()`, `delete_file(file)` | Create a file and return its handle, a `File`, or delete one with its attributes. Deleting works even on a full volume. |
| `has_file(file)`, `file_count()` | Say whether a file still exists, and how many do. |
| `set(file, name, value)` | Adds an attribute or replaces its value. A name is any text, and a value is any bytes. |
| `get(file, name)` | Returns a copy of the value, or none. |
| `names(file)` | Lists the names, in the order of their bytes. |
| `remove(file, name)` | Removes an attribute, and returns whether it was there. |
| `remove_from_all(name)` | Removes that attribute from every file that has it, and returns how many did. |
| `file_number(file)` | Returns a file's number, a `u64`. The first file is 1, and each new one gets one more than the last that was given out. A number never changes, and is never given out again. |
| `find_file(number)` | Returns the file that has a number, or none. |
| `list_files()` | Lists the files, in the order of their numbers. |
| `place_of(file, name)` | Says where a value is kept: `:record`, `:attribute_block` or `:own_blocks`, or none. |
| `attribute_block(file)` | Returns the bytes of the file's attribute block, or none. |
| `used_blocks()`, `free_blocks()` | Count blocks. Records don't take any. |
| `save()` | Returns the whole volume as bytes, which are called its image. It always works. |
| `Volume.open(image)` | Returns the volume that was saved as these bytes, as a volume of its own. |

A call that fails changes nothing. A call on a file fails with the first of these that applies:
- `:no_such_file` means that the file has been deleted.
- `:too_many_attributes` means that the file's attributes don't fit in its record and one block, even with every value of over 40 bytes moved out. With the default sizes, a file holds 77 names of 10 bytes with long values, or 174 with values of 10 bytes.
- `:no_space` means that the result wouldn't fit on the volume, even in the blocks that the change frees. `remove` can fail this way too, since a file that stops sharing a block may need one of its own.

## Where a value goes
Each file has a small record, and at most one attribute block. An attribute is kept in one of those as an entry, which takes 4 bytes, plus its name and its value.
1. **The record** takes the smallest entries that fit in its spare bytes, which are all but 14 of them.
2. **The attribute block** takes the rest. Identical blocks are found by hashing, compared in full, and stored once.
3. If that block would overflow, values get **their own blocks**, longest first, until it doesn't. These are called long values. The entry of one has 40 bytes in place of the value: its size and its SHA-256 digest. Identical long values are stored once too.

Ties go to the earlier name. Places depend only on the file's current attributes, so changing one can move another. The same attributes give the same block bytes on any volume with the same block and record sizes.

## Saving and opening
You store the image yourself, so the package needs no permissions. A `File` doesn't carry over to the opened volume, so keep the file's number. This program, which is demo/later_run.stet, saves a volume when it's first run, and reads the attribute back in later runs. In your own program, first run `stet needs src/main.stet --fix`, which lets it write that file.

```stet
import io
import local/xattr { Volume }

fn main() {
  if io.exists("labels.image") {
    volume = Volume.open(io.read("labels.image"))
    if volume.find_file(1) is some(file) and volume.get(file, "user.encoding") is some(value) {
      Console.print("File 1 is in {value.utf8_lossy()}.")
    }
  } else {
    var volume = Volume(blocks: 1000)
    file = volume.create_file()
    volume.set(file, "user.encoding", "utf-8")
    io.save("labels.image", volume.save())
    Console.print("Saved file {volume.file_number(file)}.")
  }
}
```

An image takes 56 bytes, a record's size for each file, a block's size for each block in use, and 9 bytes for each attribute block or long value. What's shared is saved once.

`Volume.open` refuses any bytes that saving wouldn't give. It fails with an `ImageProblem`:
- `:damaged` means that the bytes don't start as an image does, or don't have the size or the checksum that they state.
- `:unknown_version` means that they do, but the version isn't 1.
- `:invalid` covers anything else, such as two files with one number, or a block that no file uses.

## Removing a name from all files
`remove_from_all` changes all of its files or none. The files stay, and so do their numbers and your handles. It only fails with `:no_space`, if its final result wouldn't fit, and then every file keeps the attribute.

**The result can take many times the blocks that were in use,** so even a volume that's nearly empty can refuse. There are two causes:
- A record with more room takes entries from its block, so files that shared a block may stop sharing it.
- An attribute block with more room takes back long values. A value that many files shared is then stored again in each distinct block. Say that a million files each have one of 1,000 ACLs of 2,000 bytes, one of 1,000 icons of 2,050 bytes, and the same 200-byte origin, which crowds the icon out. They take 2,000 blocks. Without the origin, each pair of ACL and icon is a block of its own, so they can take 1,000,000.

**It needs memory for the volume both as it was and as it will be,** because it stores every file afresh if any has the name. In that example, 8 MB of blocks become 4 GB. Then it frees the old blocks, with any that deleted files had left, which took 14 ms for 4 GB.

**Its time is in proportion to the files, the size of their entries and the blocks in use,** however nearly full each file is. A million files with up to 20 attributes each take 0.2 to 0.7 s, and with thousands each they may take minutes.

| Files | Block size | Attributes on each | Time |
|-:|-:|-|-:|
| 1,000,000 | 4,096 | 100 small ones | 3 s |
| 1,000,000 | 4,096 | 420 small ones, which fill the block | 11 s |
| 1,000,000 | 4,096 | 69 with values of 41 bytes, which fill the block | 5 s |
| 1,000,000 | 4,096 | 69 with values of 200 bytes | 4.5 s |
| 100,000 | 65,536 | 258 with names of 210 bytes and values of 41 | 3 s |
| 100,000 | 65,536 | 6,000 small ones | 18 s |

## Limits
- A `File` belongs to the volume that gave it, and nothing checks that. Another volume may take it for one of its own files, with no warning.
- No placing is tried but the one under "Where a value goes". So a change can be refused although a tighter packing would have had room for it.
- A volume keeps the memory that its deleted files had, and uses it for later ones. To give it back, save the volume and open the image.
- Blocks and long values are found by the hash XXH64, which doesn't resist an attacker. Values that are crafted to collide are never confused, but they slow setting, opening and `remove_from_all`. Their time grows with the square of their number, and 40,000 of them take over 10 s to set.
- An image's checksum is for accidents. Anyone can make a valid image with other attributes in it.
- Opening takes up to 6 times the image's size in memory, besides the image itself and about 2 MB. It comes closest with the smallest blocks and records.
- Opening has no such limit on its time. It visits every attribute of every file, even in a shared block, and lays out each file as a change would. So an image of 1 MB, in which 60,000 files share 8,190 names, takes 13 s to open.
- `create_file` panics once the number 2^64 - 1 has been given out. An image from a stranger can say that it has, and it still opens. To check first, read the last number given out, which is the 8 little-endian bytes at offset 36. Refuse the image unless that leaves as many numbers as you'll need, as in `image.le64(36) is some(last) and u64.max_value() - last >= new_files`.

## Speed
These are rough times from bench/main.stet, on one core. They're per call for `set` and `get`, and per file for `save` and `open`.

| A million files, each with | Blocks | `set` | `get` | `save` | `open` |
|-|-:|-:|-:|-:|-:|
| The same 3 small attributes | 0 | 20 ns | 15 ns | 90 ns | 280 ns |
| The same 6 attributes | 1 | 140 ns | 25 ns | 100 ns | 430 ns |
| The same 20 attributes | 1 | 340 ns | 45 ns | 100 ns | 900 ns |
| The same 4 attributes, one of them of 10 KB | 4 | 300 ns | 130 ns | 120 ns | 380 ns |
| A 512-byte block that no other file shares | 1,000,000 | 560 ns | 65 ns | 350 ns | 1,200 ns |

A change usually takes time in proportion to the size of the file's entries, and of any long value that it stores or frees. For a full file with the largest blocks and records, that's about 0.3 ms. Saving visits every attribute of every file if the volume has any long value. `find_file` is a binary search.

`list_files`, `save` and `remove_from_all` take time for the files that exist, and none for those that have been deleted. Deleted files are swept from the list in batches, so on a volume of a million files, an occasional `create_file` or `delete_file` takes milliseconds.

## What's proved, and what's tested
The proofs cover every size of volume and every history of calls, down to the stored bytes. They have two gaps:
- They take each `File` to be from the volume that it's used with, and nothing checks that.
- They use their own statement of the placing rules and the byte formats, including an image's. That it matches the words here is only tested.

**Proved about attributes:**
- `get` returns exactly the value that was last set, wherever it's kept, or none after a `remove`. `names` lists just the names that have values, in order. A change leaves the file's other values as they were.
- No `set`, `remove`, `delete_file` or `create_file` changes another file's attributes, even if the two share a block or a long value.
- Once `remove_from_all` has worked, no file has the name, and every other attribute of every file reads back as before. It returns exactly the number of files that had the name. The files, their handles and the last number given out stay as they were.

**Proved about files:**
- A new file has no attributes and takes no blocks. A deleted file never comes back.
- A new file's number is one more than the last, starting from 1. A number finds its own file until that's deleted, and none from then on. `list_files` lists each file once, in order of number.
- The list of files that `list_files`, `save` and `remove_from_all` go through has at most 8 entries for each file that exists, and 8 more, however many have been deleted. The time that they take is only tested.

**Proved about space:**
- Values go where the placing rules say. The same attributes give the same places and block bytes, in any order and on any volume with the same block and record sizes.
- `used_blocks()` is exactly what the distinct attribute blocks and long values take. So any number of files with the same attributes take the blocks of one, and no block is leaked.

**Proved about refusals:**
- A call that fails changes nothing, so the old value is still readable.
- A `set` or `remove` fails just if the file doesn't exist, its new entries don't fit by the placing rules, or all the files together would need more blocks than the volume has. It reports the first of those that applies. The other calls on a file fail just if the file doesn't exist.
- Removing an attribute or shortening its value is never refused for `:too_many_attributes`. It can still be refused for `:no_space`.
- `remove_from_all` fails just if the files without that name would need more blocks than the volume has, and then with `:no_space`.

**Proved about images.** Here two volumes are *equivalent* if they have the same three sizes, the same last number given out, and the same attributes under each file number.
- Whatever is saved opens, and the opened volume and the saved one are equivalent.
- Volumes that are equivalent give the same answers to the same calls, including refusals, and are still equivalent afterward. That's for files that are found by number, since a `File` doesn't carry over.
- Volumes that are equivalent have the same image, however they got there. Its size is what "Saving and opening" says.
- Any bytes that open give a volume for which all of these rules hold.
- An image with one byte changed, or with bytes missing or added at its end, is refused as `:damaged`.

**Proved about panics and hangs:**
- Every call that reads or changes attributes, or creates or deletes a file, comes to an end. It only panics if one of the run-time checks below fails.
- Saving, opening, `remove_from_all`, and finding, numbering or listing files always end, and never panic.

**Checked on every call of `open`:** that the volume saves as the bytes that were given. It's saved again and compared, and if they differ, the bytes are refused.

**Checked at run time,** by a panic:
- The sizes given to `Volume`.
- That no two different long values on a volume have the same SHA-256 digest. No such pair is known.
- That a volume gives out fewer than 2^64 numbers. A stranger's image can make this fail at the first `create_file`: see Limits.
- That a block or a value has at most 2^56 users.

`stet add` reports the last three as calls of `panic`. It also reports nine loops that "may not terminate", since it doesn't read the claims that show they end. `stet prove deps` proves those.

**Only tested:**
- That the placing rules and the byte formats are the ones described here. The package is compared with a plain model that shares no code with it, on blocks of 64 to 65,536 bytes, with up to five files, hundreds of names, names that aren't ASCII, and values of zeros. Examples go up to a million files.
- Which problem a forged image is refused with.
- The check of an image's last number, under Limits.
- That deleted files don't slow `list_files`, `save` or `remove_from_all`. Volumes with random histories are timed against their own opened images.
- That files which are full of values of just over 40 bytes lose a name about as quickly as those with longer values. The test allows 3 times as long, on files of random shapes, and the most seen is 1.7.

**Only measured:** the other times, and the memory that opening and `remove_from_all` take. The figures here aren't proved to be worst cases.

**Assumed:** memory doesn't run out, and Stet's own libraries keep their claims. Its `sha256` is marked experimental.

## The format of an image
An image depends only on the volume's three sizes, the last number given out, and each file's number and attributes. Numbers are unsigned and little-endian. It starts with 56 bytes:

| Offset | Bytes | What |
|-:|-:|-|
| 0 | 8 | The letters `xattrvol` |
| 8 | 4 | The CRC-32, as in gzip, of everything from offset 12 to the end |
| 12 | 4 | The format's version, which is 1 |
| 16 | 8 | The size of the whole image |
| 24 | 4 | How many blocks the volume has |
| 28 | 4 | The size of a block |
| 32 | 4 | The size of a record |
| 36 | 8 | The last file number that was given out, or 0 |
| 44 | 4 | How many copies follow |
| 48 | 8 | How many files follow those |

A **copy** is an attribute block or a long value. Each that's in use is there once, in the order of first use. For that, take the files in order of number, and for each, its long values in the order of their names, and then its attribute block.

| Bytes | What |
|-:|-|
| 1 | 0 for an attribute block, or 1 for a long value |
| 8 | Its size. That of an attribute block leaves out the zeros after its entries. |
| whole blocks | Its bytes, and then zeros |

The **files** come in order of number, and each takes a record's size.

| Bytes | What |
|-:|-|
| 8 | Its number |
| 4 | Which copy is its attribute block, counting from 1, or 0 if it has none |
| 2 | The size of the entries in its record |
| the rest | Those entries, and then zeros |

An attribute block has 2 bytes for the size of its entries, and then the entries. There and in a record, entries are in the order of their names' bytes. Each has 2 bytes for the size of its name, 2 for the size of its value, and then the name and the value. For a long value, the second size is 0xffff, and in place of the value are 8 bytes for its size, and its SHA-256 digest.

## Working on the package
Run `stet prove --thorough`, and then `stet test --thorough --scripts`.

| Where | What's there |
|-|-|
| xattr.stet | The volume, and the calls that manage its files |
| reading.stet, changing.stet, removing.stet, saving.stet, opening.stet | The other calls, each with its claims and its workings |
| building.stet | How opening and `remove_from_all` fill a new volume |
| terms.stet, proved.stet | The terms that the claims use, and the claims about several calls |
| storage/ | The records, the blocks and their byte formats. layout.stet places values, and placement.stet is the rule that it's proved to follow. |
| proofs/, storage/proofs/ | The lemmas, in files that are named for the code that they serve |
| test/ | The tests of the public calls, their model and their helpers, and the scripts that try the package at full size |
