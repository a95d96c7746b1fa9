# Reviews
The two bugs below have been fixed. The owner has settled the questions, as the limits in README.md.

## 2027-01-07, of commit c6caba9
One bug was found, and it's about time. No wrong answer, lost value or unlisted panic was found.

### Bug: `remove_from_all` can take minutes for a million files with under 300 names each
**Input.** Make `Volume(blocks: 1000)`, and create a million files. Give each `origin` = "https://example.org/a", and for each `i` in `0..69`, the name `i.zero_pad(16)` with the value `i.zero_pad(41)`. That's the size of a SHA-1 digest in hex with a newline. Then call `remove_from_all("origin")`.

**Right answer.** 1,000,000, in "seconds at most" (TICKET.md, whose case 7 allows 10 s). NOTES.md takes that to cover files with up to a few hundred names, and README.md gives 2 s for 100 names and 9 s for 420. README.md warns that one change is slower with values of just over 40 bytes, but not that this call is.

**What it did.** The count was right, but it took 31 s. With values of 40 bytes it takes under 2 s. Larger blocks make it minutes:

| Block, record | Labels besides `origin` | Files | `remove_from_all` | `open` |
|-|-|-:|-:|-:|
| 4,096, 128 | 69 names of 16 bytes, values of 40 | 1,000,000 | 1.7 s | 2.4 s |
| 4,096, 128 | 69 names of 16 bytes, values of 41 | 1,000,000 | **31 s** | |
| 16,384, 256 | 271 names of 17 bytes, values of 41 | 1,000,000 | **123 s** | 75 s |
| 65,536, 256 | 258 names of 210 bytes, values of 41 | 20,000 | **9.3 s**, so about 8 minutes a million | 8 s |

The second row was made by `set`, and the others were opened from images. For a quick check, 20,000 files of the second row take 0.64 s, and 0.04 s with values of 40 bytes. These are the worst sizes that a search found: it takes files that are nearly full. With values of 44 bytes that's 0.23 s, and with 64 it's 0.12 s.

### For the owner to decide
- **`remove_from_all` can be refused, and the private label then stays on every file.** On a volume of 3 blocks, give one file `origin` and another `author`, each of 60 bytes, and both the same `note` of 200 bytes and `title` of 70. Give a third a value of 8,192 bytes. Removing `origin` fails with `:no_space`, and changes nothing. README.md says so, and `remove` can fail that way too. But if the ticket's "no new kind of failure" meant that the call always works, it doesn't.
- **Thousands of names on each file are slow too,** which is the open question in NOTES.md. 100,000 files with 6,000 names each took 13 s.
- These are settled limits, and still do what README.md says. A `File` from an unrelated volume read another file's names with no warning. One from the saved volume found no file on the opened one, once an earlier file had been deleted. An image whose last number is 2^64 - 1 opens, and `create_file` then panics.

### Also noticed
README.md says that opening took up to 4 times the image's size in memory, besides the image. It took 4.8 times for a million empty files with records of 16 bytes, and 4.7 times for 263,000 distinct blocks of 64 bytes. That's still in proportion.

### What was tried
- A separate program added the package with `stet add`, and `stet prove deps` proved its claims there.
- That program was compared with a new model, written from README.md's rules and format, over 1.7 million calls on 4,000 volumes. Answers, refusals, places, block bytes and whole images all agreed. It had blocks of 64 to 65,536 bytes, volumes of 0 to 2^32 - 1 blocks, ties, sizes at each edge, empty names and values, NULs and names that aren't ASCII, values that are another file's block, deleted files' handles, and reopening along the way. `remove_from_all` was called 63,000 times, and rightly refused 45 times.
- 38,000 images had a byte or two changed and their checksums put right. Each was opened or refused just as the model said.
- `remove_from_all` and `open` were timed while one size at a time was changed.
- Values that are crafted to collide weren't tried.

## 2027-01-07, a second review, of commit d3fdb79
One more bug was found, and it's also about time. No wrong answer, lost value or panic was found. The code hasn't changed since the review above, so its bug still stands.

### Bug: `list_files` stays slow after many files have been deleted
**Input.** Make `Volume(blocks: 1000)`, create a million files, and delete them all. Then use it as a queue. Do this 10,000 times: create a file, set its `enc` to "utf-8", and delete each file that `list_files()` returns, which is just that one.

**Right answer.** It should take well under a second, since the volume never has more than one file in that loop. If the emptied volume is saved and opened first, the same loop takes 1 ms, and ends with the same image. Neither README.md nor NOTES.md says that deleted files go on costing time.

**What it did.** It took **134 s**, and 131 s on a second run, which is 13 ms for each list of one file. With 100,000 files deleted, a list takes 0.65 ms. It doesn't wear off for good: a list was quick again after a million more files had come and gone, and took nearly 3 ms after the next million. On a volume with that history and one file, `save` took up to 16 ms for an image of 184 bytes, and `remove_from_all` about 50 ms.

### For the owner to decide
- **Removing a label can make a volume take 500 times as many blocks.** Create a million files at the default sizes, and give file `i`, counting from 0, these labels in this order: `acl` = `(i % 1000).zero_pad(4).pad_end(2000)`, `origin` = 200 bytes of "o", and `icon` = `(i / 1000).zero_pad(4).pad_end(2050)`. They take 2,000 blocks. Once `origin` is gone, each `icon` moves into its file's attribute block, and no two files share one.
  - On a volume of 100,000 blocks, which is 98% free, `remove_from_all("origin")` fails with `:no_space`, and every file keeps the private label.
  - On a volume of 2,000,000 blocks it works, and leaves 1,000,000 in use. So 8 MB of blocks become 4 GB, and the program peaked at 4.4 GB.
  - For a quick check, use 9 files, and 3 in place of 1000. They take 6 blocks before, and 9 after.

  This follows the placing rules, so it isn't listed as a bug. But README.md gives only another cause for the refusal, and its "memory for a second copy of the volume" doesn't suggest that the copy can be so much larger.
- **Values that are crafted to collide slow `remove_from_all` too.** A valid image of 9 MB, with 40,000 files whose 100-byte values have one XXH64 hash, took 12 s to open and 12 s more to lose `origin`. With ordinary values, both took under 0.1 s. Twice the files took at least four times as long, so a million would take hours. The results were right. README.md lists such values as a limit, but the ticket's "seconds at most" makes no exception for a stranger's image.

### What was tried
- A model in Python, with Python's own CRC-32 and SHA-256, was compared with the package over 440,000 calls on 2,000 volumes, with blocks of 64 to 512 bytes. Many of the values were crafted to collide. Volumes were copied, changed and swapped back, and opened from images that Python wrote. Answers, refusals and whole images all agreed.
- Half of those calls were also run on commit 08ed2d5, from before the ticket. The same caller built there, and got the same answers and images.
- A value of just over 4 GiB was set and read back. Its volume lost another name, and was saved and opened. Python agreed with the image's checksum and the value's digest.
- `remove_from_all` took 1.4 s for a million files that each have a 4,096-byte block of their own, and 5 to 10 s for a million that each have 80 to 88 labels, nearly all of them long values.
- Both demos were built and run, and the second refused an image that was cut short. `stet release --scripts` passed in a fresh clone.
