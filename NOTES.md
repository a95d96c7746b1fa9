# Notes

## Open questions about the spec
None.

## Rules that must always hold
1. I read back exactly the value that I last set, wherever it's kept.
2. Changing or deleting one file never changes another file's attributes.
3. Order and history leave no trace. The same attributes give the same block bytes, and volumes with the same sizes, numbers and attributes give the same image.
4. A change that's refused changes nothing, so the old value is still readable.
5. No space is wasted. Files with the same attributes take no more blocks than one of them does, and a block is freed when its last user goes.
6. A change is only refused if its result wouldn't fit when it's placed by the rules in README.md.
7. A file's number never changes, and is never given out again, even after a delete, a save and an open.
8. A volume that I save and open is the volume that I had. Any other bytes are either refused, or open as a volume that saves as those same bytes. Every rule here holds for an opened volume.
9. Opening never panics, and takes memory in proportion to the image's size.
10. Removing a name from all files is one change. Afterward no file has the name, every other attribute reads back as before, and the count that I get is exactly the number of files that had it.
11. Files that I've deleted don't slow down listing, saving, or removing a name from all files, however many there were.
12. Removing a name from all files takes time in proportion to the files, their attributes and the blocks in use, however nearly full each file is. Only values that are crafted to collide may take longer.

## Other rules
- The empty name and the empty value are both allowed. Names are compared by their bytes, and have no namespaces or permissions.
- Files have records and attributes, but no contents.
- There's no limit on the number of files, since the table of records grows as it's needed.
- A value that differs from file to file keeps their blocks from being shared, unless it's among the smallest entries, which go in the record.
- Attributes are set one at a time, and each step has to fit. So a full volume can refuse a file that's on its way to the same attributes as another.
- An image that had two different long values with the same SHA-256 digest would be refused.
- Freed blocks and spare bytes are zeroed, so an attribute block never shows part of an earlier value.
