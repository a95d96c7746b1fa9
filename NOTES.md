# Notes

## Open questions about the spec
- **What should a volume do once it has given out the last file number?** Numbers have 64 bits, and `create_file` panics after 2^64 - 1, as it always has. No program gets that far by creating files, but a stranger's image can say that it did. It's taken that such an image opens, since whatever limit opening set, a volume could open just under it, create a file, and save an image that's refused. The alternative is for `create_file` to fail, which would change a call that today's programs use.
- **Must opening a stranger's image be quick?** The ticket limits its memory and not its time, so it's taken that it needn't. Each file's placing is checked, so the time grows with the attributes of all the files together, even if they share a block: an image of 1 MB can take 13 s, or longer if it's crafted to. Checking each distinct record and block once would only help until the stranger varied the records. The alternative is a limit on the work, given by the caller.

## Rules that must always hold
1. I read back exactly the value that I last set, wherever it's kept.
2. Changing or deleting one file never changes another file's attributes.
3. The same attributes give the same block bytes, whatever order I set them in, and whatever the file had before.
4. A change that's refused changes nothing, so the old value is still readable.
5. Files with the same labels share their space, so a million of them take no more blocks than one.
6. No space is lost: a block is freed when its last user goes, and a change is only refused if its result wouldn't fit when it's placed by the rules in README.md.
7. A file's number never changes, and is never given out again, even after a delete, a save and an open.
8. A volume that I save and open is the volume that I had, and every rule that held for it goes on holding.
9. Volumes with the same sizes, numbers and attributes give the same image, however they got there.
10. Any bytes are either refused, or open as a volume that keeps every rule and saves as those same bytes. Opening never panics, and takes memory in proportion to the image's size.

## Other rules
- The empty name and the empty value are both allowed. Names are compared by their bytes, and have no namespaces or permissions.
- Files have records and attributes, but no contents.
- There's no limit on the number of files, since the table of records grows as it's needed.
- A value that differs from file to file keeps their blocks from being shared, unless it's among the smallest entries, which go in the record.
- Labels are set one at a time, and each step has to fit. So a full volume can refuse a file that's on its way to the same labels as another.
- Removing an attribute or shortening its value is never refused for `:too_many_attributes`.
- If two different long values ever had the same SHA-256 digest, storing the second would panic, and never give an attribute the wrong value. An image that had both would be refused.
- Freed blocks and spare bytes are zeroed, so an attribute block never shows part of an earlier value.
