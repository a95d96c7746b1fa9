# Notes

## Open questions about the spec
- **Should a volume refuse another volume's `File`?** It can't tell, so it takes it for its own file that was created at the same point, and reads, changes or deletes that one with no warning. The same goes for a `File` made after a copy of the volume was taken, if it's used with the copy. To refuse them, each volume would need an id, from its caller or from `Random`, which every program would have to grant. Copies would still share an id.
- **May values come from someone hostile?** It's taken that they don't. Copies are found by XXH64, and values with the same hash are easy to craft. They're never confused, but the time grows with the square of their number: 40,000 values of 5 KB took 11 s to set, against 0.3 s for ordinary ones. SipHash with a secret key would stop that. It needs `Random` or a key from the caller, and makes `set` about 3 times as slow for files that share a 10 KB value.
- **Must a change be accepted if any placing of the entries would fit?** It's taken that one simple rule by size is enough, so a small label can push a larger one out of the record and into a block that can't hold it. A file with 77 names of 10 bytes and long values is refused a 7-byte entry, though its block has 44 bytes free. The alternative is to search for the entries that fill the record best, which is slower, and changes which files share a block.
- **Must a volume be saved?** The spec calls it simulated, so it lives in memory, and there's no image to save or open. Its files have records and attributes, but no contents.
- **May a file have more than one attribute block?** The spec says "an attribute block", so it has one at most. That limits how many names a file can have, but not how long its values are.
- **Does "the same block bytes" hold between volumes?** It's taken to, if their blocks and records have the same sizes. So an attribute block holds no block number and no count of its users.
- **May a removal run out of room?** A file that stops sharing a block needs one of its own, so on a full volume a removal can be refused, and then changes nothing. Deleting a file always works.

## Rules that must always hold
1. I read back exactly the value that I last set, wherever it's kept.
2. Changing or deleting one file never changes another file's attributes.
3. The same attributes give the same block bytes, whatever order I set them in, and whatever the file had before.
4. A change that's refused changes nothing, so the old value is still readable.
5. Files with the same labels share their space, so a million of them take no more blocks than one.
6. No space is lost: a block is freed when its last user goes, and a change is only refused if its result wouldn't fit when it's placed by the rules in README.md.

## Other rules
- The empty name and the empty value are both allowed. Names are compared by their bytes, and have no namespaces or permissions.
- There's no limit on the number of files, since the table of records grows as it's needed.
- A value that differs from file to file keeps their blocks from being shared, unless it's among the smallest entries, which go in the record.
- Labels are set one at a time, and each step has to fit. So a full volume can refuse a file that's on its way to the same labels as another.
- Removing an attribute or shortening its value is never refused for `:too_many_attributes`.
- If two different long values ever had the same SHA-256 digest, storing the second would panic, and never give an attribute the wrong value.
- Freed blocks and spare bytes are zeroed, so an attribute block never shows part of an earlier value.
