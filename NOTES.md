# Notes

## Open questions about the spec
None.

## Rules that must always hold
1. I read back exactly the value that I last set, wherever it's kept.
2. Changing or deleting one file never changes another file's attributes.
3. The same attributes give the same block bytes, whatever order I set them in, and whatever the file had before.
4. A change that's refused changes nothing, so the old value is still readable.
5. Files with the same labels share their space, so a million of them take no more blocks than one.
6. No space is lost: a block is freed when its last user goes, and a change is only refused if its result wouldn't fit when it's placed by the rules in README.md.
7. A file's number never changes, and is never given out again, even after a delete, a save and an open.
8. A volume that I save and open is the volume that I had, and every rule that held for it goes on holding.
9. Volumes with the same sizes, numbers and attributes give the same image, however they got there.
10. Any bytes are either refused, or open as a volume that keeps every rule and saves as those same bytes. Opening never panics, and takes memory in proportion to the image's size.
11. Once I've removed a name from all files, no file has it, and every other attribute of every file reads back as before.
12. The count that I get back from that is exactly the number of files that had the name.
13. Files that I've deleted don't slow down listing, saving, or removing a name from all files, however many there were.
14. Removing a name from all files takes time in proportion to the files, their attributes and the blocks in use, however nearly full each file is. Only values that are crafted to collide may take longer.

## Other rules
- The empty name and the empty value are both allowed. Names are compared by their bytes, and have no namespaces or permissions.
- Files have records and attributes, but no contents.
- There's no limit on the number of files, since the table of records grows as it's needed.
- A value that differs from file to file keeps their blocks from being shared, unless it's among the smallest entries, which go in the record.
- Labels are set one at a time, and each step has to fit. So a full volume can refuse a file that's on its way to the same labels as another.
- Removing a name from all files is one change, so rules 4 and 6 apply to it as a whole.
- Removing an attribute or shortening its value is never refused for `:too_many_attributes`.
- If two different long values ever had the same SHA-256 digest, storing the second would panic, and never give an attribute the wrong value. An image that had both would be refused.
- Freed blocks and spare bytes are zeroed, so an attribute block never shows part of an earlier value.
